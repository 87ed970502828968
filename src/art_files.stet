// Decides whether a part of a message may be a page, and reads it if so.
import extra/mime
import ./file_names
import ./messages { File, Placement }

// Art comes in too many formats to list, so these are the things that aren't art. The first ones
// belong to the mail itself, and may bear the name of a page's file.
const mail_types: List<Text> = [
  "message/", "multipart/", "application/pgp-", "application/pkcs7-", "application/x-pkcs7-",
  "application/applefile", "application/ms-tnef", "application/vnd.ms-tnef",
  "application/vnd.ms-outlook", "text/x-moz-deleted",
]

const document_types: List<Text> = [
  "text/", "application/rtf", "application/ics", "application/msword", "application/vnd.ms-word",
  "application/vnd.ms-excel", "application/vnd.openxmlformats-officedocument.",
  "application/vnd.oasis.opendocument.text", "application/vnd.oasis.opendocument.spreadsheet",
  "application/x-iwork-",
]

const other_extensions: List<Text> = [
  "txt", "md", "rtf", "doc", "docx", "docm", "odt", "pages", "xls", "xlsx", "xlsm", "ods",
  "numbers", "csv", "htm", "html", "vcf", "ics", "asc", "sig", "p7s", "p7m", "msg", "dat",
]

// A mail program may send any file as a document, so these outweigh that.
const art_extensions: List<Text> = [
  "tif", "tiff", "png", "jpg", "jpeg", "psd", "psb", "pdf", "eps", "ai", "svg", "zip", "rar", "7z",
]

pub fn may_be_page(headers: mime.Headers, placement: Placement) -> Bool {
  if has_type(headers, mail_types) { return false }
  is_document = has_type(headers, document_types) and not art_extensions.has(extension(headers))
  name = headers.file_name() else return not is_document

  // A part that gives no type is said to be text/plain.
  if is_document and headers.get("content-type") is not none { return false }

  if is_picture(headers) and file_names.is_decoration(name, placement) { return false }
  not other_extensions.has(extension(headers))
}

fn has_type(headers: mime.Headers, prefixes: [Text]) -> Bool {
  kind = headers.content_type()
  prefixes.any(prefix => kind.starts_with(prefix))
}

pub fn is_picture(headers: mime.Headers) -> Bool {
  headers.content_type().starts_with("image/")
    or extension(headers) is "tif" | "tiff" | "png" | "jpg" | "jpeg" | "psd"
}

pub fn extension(headers: mime.Headers) -> Text {
  name = headers.file_name() else ""
  file_names.split(name).1 else usual_extension(headers.content_type())
}

table usual_extension(content_type: Str) -> Str {
  "image/png"                 => "png"
  "image/jpeg"                => "jpg"
  "image/tiff"                => "tif"
  "image/gif"                 => "gif"
  "image/webp"                => "webp"
  "image/bmp"                 => "bmp"
  "image/heic"                => "heic"
  "image/svg+xml"             => "svg"
  "image/vnd.adobe.photoshop" => "psd"
  "application/pdf"           => "pdf"
  "application/zip"           => "zip"
  else                        => "bin"
}

pub fn describe(headers: mime.Headers, placement: Placement) -> File {
  File {
    name: headers.file_name() else "",
    extension: extension(headers),
    placement,
    is_picture: is_picture(headers),
  }
}

// The bytes are of the file's own size, and aren't empty unless it's damaged.
pub spec fn holds(file: File, bytes: [u8]) -> Bool {
  bytes.size == file.size and (file.is_damaged or not bytes.is_empty())
}

pub fn decode(part: mime.Part, placement: Placement, may_lack_bytes: Bool) -> (File, List<u8>) {
  var file = File { ..describe(part.headers, placement), is_damaged: true }

  // Thunderbird leaves a note in place of a file that it has detached, under the same name.
  if part.headers.get("x-mozilla-external-attachment-url") is not none { return (file, []) }

  bytes = part.decoded_body_strict() catch _ { return (file, []) }
  file.size = bytes.size
  file.is_damaged = may_lack_bytes or bytes.is_empty()
  (file, bytes)
}
