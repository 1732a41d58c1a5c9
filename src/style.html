<style>
  :root { color-scheme: light dark; --line: #8884; --good: #1a8a4a; --warn: #c26a00; }
  body { font: 16px/1.5 system-ui, sans-serif; max-width: 60rem; margin: 2rem auto; padding: 0 1rem; }
  h1 { margin-bottom: 0; }
  h2 { font-size: 1.1rem; margin: 2rem 0 0.5rem; }
  p { margin: 0.25rem 0; }
  code { overflow-wrap: anywhere; }
  progress { width: 100%; height: 1.5rem; }
  table { width: 100%; border-collapse: collapse; margin: 0.5rem 0; }
  th, td { text-align: left; padding: 0.4rem 1rem 0.4rem 0; border-bottom: 1px solid var(--line); }
  .good { color: var(--good); }
  .warn { color: var(--warn); }
</style>
