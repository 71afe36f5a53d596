// The addresses of the site's pages, such as /pricing or /news/spring.
import ./host_names

pub const home = "/"

pub type Address = Text
  where is_valid(it),
    "Use an address such as /pricing or /news/spring-sale, in lowercase. /studio is taken, and so are /assets and /healthz."

// The server answers these itself, so a page there could never be read.
const reserved: List<Text> = ["studio", "assets", "healthz"]

pub fn is_valid(text: Str) -> Bool {
  if text == home { return true }
  rest = text.strip_prefix("/") else return false
  text.size <= 200
    and text.bytes.all(byte => byte is 'a'..='z' | '0'..='9' | '-' | '/')
    and rest.split('/').list().all(segment => not segment.is_empty())
    and not reserved.has(rest.cut('/').0)
}

// Gives one spelling to all the ways that someone might write an address, so that "Pricing/" and
// "/pricing#faq" both mean /pricing. The result needn't be valid.
pub fn tidy(text: Str) -> Text {
  // So every page can be reached by its own address.
  claim if is_valid(text) { result == text }

  path = text.cut('#').0.cut('?').0.trim().lower_ascii()
  segments = path.split('/').list().filter(segment => not segment.is_empty())
  prove if is_valid(text) { path == text } by {
    prove every byte in text.bytes { byte is 'a'..='z' | '0'..='9' | '-' | '/' }
    prove text.cut('#').0 == text
    prove text.cut('?').0 == text
    prove text.trim() == text
    prove text.lower_ascii() == text
  }

  prove if is_valid(text) and text != home { "/{segments.join("/")}" == text } by {
    rest = text.bytes[1..]
    prove text.bytes == ['/'] + rest
    parts_join([], '/', rest)
    prove text.bytes.parts('/')[1..] == rest.parts('/')
    filter_all(rest.parts('/'), segment => not segment.is_empty())
    prove segments == rest.parts('/')
    parts_rejoin(rest, rest.parts('/'), "/")
  }

  "/{segments.join("/")}"
}

// Splits a whole address into its host and the rest, as a browser does. A host gets one spelling
// too.
pub fn split_url(url: Str) -> (Text, Text) {
  after_scheme = url.cut_text("://").1 else url
  rest = after_scheme[after_scheme.bytes.skip(0, slashes)..]
  end = rest.bytes.find_where(byte => byte is '/' | '\\' | '?' | '#') else rest.size
  (tidy_host(rest[..end].lower_ascii()), rest[end..])
}

const slashes = ascii_set(`/\`)

// Drops a login, "www." and a last dot, and the port if it's a usual one.
fn tidy_host(written: Str) -> Text {
  (spelled, port) = split_port(written.cut_last('@').1 else written)
  with_dot = host_names.in_ascii(spelled)
  with_www = with_dot.strip_suffix(".") else with_dot
  name = with_www.strip_prefix("www.") else with_www
  if port is 80 | 443 { name } else { "{name}:{port}" }
}

fn split_port(host: Str) -> (Str, Int) {
  (name, some(digits)) = host.cut_last(':') else return (host, 80)
  if digits.is_empty() { return (name, 80) }

  // The colon may be inside an address such as [::1].
  if digits.parse_digits(10) is some(port) { (name, port) } else { (host, 80) }
}
