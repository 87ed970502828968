// Tells a message's inline images from its attached files, and finds the order that they're in.
import html
import extra/mime
import ./art_files
import ./messages { Placement }

const url_ends = ascii_set("\"'<>) \t\r\n")

// Returns the Content-IDs of the parts that the message's HTML shows, in order.
pub fn shown_ids(message: mime.Part) -> List<Text> {
  message.body_parts("text/html")
    .filter(part => part.headers.content_type() == "text/html")
    .flat_map(part => shown_in(part.text_lossy()))
}

// A link, a mention or a comment shows nothing, apart from the comments that Outlook reads as HTML.
fn shown_in(page: Str) -> List<Text> {
  if not page.contains("cid:") { return [] }
  source = page.replace("<!--[if", "<![if")
  var ids = List<Text>(), is_style_sheet = false
  for token in html.tokenizer(source) {
    match token {
      :start(tag) => {
        is_style_sheet = tag.name == "style"
        for (name, value) in tag.attributes {
          if shows_its_url(tag.name, name) { ids.append(ids_in(value)) }
        }
      }
      :text(text) => if is_style_sheet { ids.append(ids_in(text)) }
      :end(_) | :comment(_) => is_style_sheet = false
    }
  }

  ids
}

fn shows_its_url(tag: Str, attribute: Str) -> Bool {
  attribute is "src" | "srcset" | "data" | "poster" | "background" | "style"
    or (tag == "image" and attribute is "href" | "xlink:href")
}

fn ids_in(text: Str) -> List<Text> {
  text.split_text("cid:")[1..].map(rest => {
    id = rest[..rest.find_in(url_ends) else rest.size]
    id.percent_decode() else id
  })
}

// Puts the pictures that are shown first, in the order that they're shown.
pub fn in_order(take parts: List<mime.Part>, shown: [Text]) -> List<mime.Part> {
  if shown.is_empty() { return parts }
  parts.sorted_by(part => position_in(shown, part.headers) else shown.size)
}

// Returns where the text shows this part, if it's a picture.
fn position_in(shown: [Text], headers: mime.Headers) -> Int? {
  if not art_files.is_picture(headers) { return none }
  ids = mime.parse_message_ids(try headers.get("content-id"))
  shown.find(try ids.first())
}

// Only a picture can be pasted. Apple Mail marks an attached PDF as inline, for example.
pub fn placement_of(headers: mime.Headers, shown: [Text]) -> Placement {
  if not art_files.is_picture(headers) { return :attached }
  if position_in(shown, headers) is not none { return :pasted }
  disposition = headers.get("content-disposition") else {
    is_plain_file = headers.get("content-id") is none and headers.file_name() is not none
    return if is_plain_file { :attached } else { :pasted }
  }

  if disposition.cut(';').0.trim().equals_no_case_ascii("inline") { :pasted } else { :attached }
}
