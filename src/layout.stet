// What the pages have in common.
import markup
import server/http { Anyone }
import server/page
import server/verbs { Verbs }
import ./flash { Flash }
import ./image { Image, Version }
import ./survey { Standing }

const style: Html = embed "style.html"
const script: Literal = embed "live.js"

pub fn add_routes(edit router: http.Router<()>) {
  router.read("GET /live.js", (_: Anyone) => http.asset("text/javascript; charset=utf-8", script))
}

// Returns a page that refreshes its content whenever the stream at `events` says it has changed.
pub fn respond(title: Str, events: Href, content: Html) -> http.Response {
  page.html(200, """
    <!doctype html>
    <html lang="en">
    <head>
    <meta charset="utf-8">
    <meta name="viewport" content="width=device-width, initial-scale=1">
    <title>{title}</title>
    {style}
    <link id="events" rel="alternate" type="text/event-stream" href="{events}">
    <script type="module" src="/live.js"></script>
    </head>
    <body>
    <p id="offline" class="warn" role="status" hidden>Reconnecting. This page may be out of date.</p>
    <main>{content}</main>
    </body>
    </html>
    """)
}

pub fn firmware_name(image: Image?) -> Text {
  if image is some(installed) { "{installed.version}" } else { "no firmware" }
}

pub fn model_link(model: Str) -> Html { "<a href='/models/{model}'>{model}</a>" }

pub fn verdict(standing: Standing, newest: Version?) -> Html {
  if standing is :up_to_date { return "<span class='good'>{standing.words}</span>" }
  version = newest else return "<span class='warn'>{standing.words}</span>"
  "<span class='warn'>{standing.words}: newest is {version.text()}</span>"
}

// This rounds down, so that only a flash with all of its bytes shows 100%.
pub fn percent_done(flash: Flash) -> Int { flash.received * 100 / flash.image.size }

// This follows a flash's progress, to tell an abandoned flash from a slow one.
pub fn last_chunk_note(flash: Flash) -> Text {
  if flash.last_chunk is some(moment) { ", last chunk at {when(moment)}" } else { "" }
}

// As in "2027-03-01 09:00:00 UTC".
pub fn when(moment: Moment) -> Text {
  timestamp = "{moment}".replace("T", " ")
  "{timestamp.cut('.').0} UTC"
}

pub fn bytes(count: Int) -> Text {
  "{count.with_commas()} {if count == 1 { "byte" } else { "bytes" }}"
}
