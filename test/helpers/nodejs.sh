# Skips the script that includes this, unless it can run its tests in JavaScript. Those need Node.js
# 20 or later, as `nodejs`.
command -v nodejs > /dev/null || { echo "nodejs isn't installed" > "$SKIP_FILE"; exit 0; }
