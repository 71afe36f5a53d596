// The addresses of the site's pages, such as /pricing or /news/spring.

pub const home = "/"

pub type Address = Text
  where is_valid(it),
    "Use an address such as /pricing or /news/spring-sale, in lowercase. /studio is taken, and so are /assets and /healthz."

// The server answers these itself, so a page there could never be read.
const reserved: List<Text> = ["studio", "assets", "healthz"]

pub fn is_valid(text: Str) -> Bool {
  if text == home { return true }
  rest = text.strip_prefix("/") else return false
  text.size <= 200 and not reserved.has(rest.cut('/').0) and rest.split('/').list().all(is_segment)
}

fn is_segment(text: Str) -> Bool {
  not text.is_empty() and text.bytes.all(byte => byte is 'a'..='z' | '0'..='9' | '-')
}

// Gives one spelling to all the ways that someone might write an address, so that "Pricing/" and
// "/pricing#faq" both mean /pricing. The result needn't be valid.
pub fn tidy(text: Str) -> Text {
  path = text.cut('#').0.cut('?').0.trim().lower_ascii()
  "/{path.split('/').list().filter(segment => not segment.is_empty()).join("/")}"
}

// Splits a whole address into its host and the rest. A host gets one spelling too.
pub fn split_url(url: Str) -> (Text, Text) {
  rest = url.cut_text("://").1 else url
  end = rest.bytes.find_where(byte => byte is '/' | '?' | '#') else rest.size
  written = rest[..end].lower_ascii()
  with_dot = written.strip_suffix(":443") else written.strip_suffix(":80") else written[..]
  host = with_dot.strip_suffix(".") else with_dot
  (host.strip_prefix("www.") else host, rest[end..])
}
