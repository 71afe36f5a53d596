import system { FakeEnv }
import ../share/page_text

test "each name in HOSTS is this site's at SITE_URL's port too, but not at any other" {
  var vars = Map<Text, Text>()
  vars["HOSTS"] = "nas.lan,nas.fritz.box"
  vars["SITE_URL"] = "http://nas.lan:8080"
  with Env = FakeEnv { vars } {
    text = "[a](http://nas.lan:8080/a) [b](http://nas.fritz.box:8080/b) [c](http://nas.lan:5000/c)"
    blocks = page_text.parse(text, from_settings())
    expect page_text.linked_pages(blocks, []).keys() == ["/a", "/b"]
  }
}
