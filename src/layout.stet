// What the pages have in common.
import markup
import server/http
import server/page
import ./flash { Flash }
import ./image { Image }

const style: Html = embed "style.html"

pub fn respond(title: Str, content: Html) -> http.Response {
  page.html(200, """
    <!doctype html>
    <html lang="en">
    <head>
    <meta charset="utf-8">
    <meta name="viewport" content="width=device-width, initial-scale=1">
    <title>{title}</title>
    {style}
    </head>
    <body>
    <main>{content}</main>
    </body>
    </html>
    """)
}

pub fn firmware_name(image: Image?) -> Text {
  if image is some(installed) { "{installed.version}" } else { "no firmware" }
}

// This rounds down, so that only a flash with all of its bytes shows 100%.
pub fn percent_done(flash: Flash) -> Int { flash.received * 100 / flash.image.size }
