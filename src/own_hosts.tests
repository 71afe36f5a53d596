import system { FakeEnv }
import server/scenarios { anonymous }
import server/scenarios { checkpoint }
import ../share/page_text
import ./account { signed_in }
import ./main { play }
import ./renames { restarts }
import ./team

test "each name in HOSTS is this site's at SITE_URL's port too, but not at any other" {
  var vars = Map<Text, Text>()
  vars["HOSTS"] = "nas.lan,nas.fritz.box"
  vars["SITE_URL"] = "http://nas.lan:8080"
  with Env = FakeEnv { vars } {
    text = "[a](http://nas.lan:8080/a) [b](http://nas.fritz.box:8080/b) [c](http://nas.lan:5000/c)"
    blocks = page_text.parse(text, from_settings())
    expect page_text.linked_pages(blocks).keys() == ["/a", "/b"]
  }
}

// Restarts the server with this HOSTS, and returns whether it started.
fn starts_with_hosts(listed: Str) -> Bool { restarts(["HOSTS={listed}", "STET_BEHIND_PROXY=none"]) }

test "a wildcard is refused at the start, and names that are listed in full are checked"
    with scenarios {
  play(() => {
    (pat, since) = (signed_in("admin"), checkpoint())
    expect not starts_with_hosts("acme.example,*.acme.example")
    expect since.was_logged("*.acme.example") and since.was_logged("List each name in full")

    expect starts_with_hosts("acme.example,news.acme.example")
    news = team.draft(pat, "News", "/news", "[a](https://news.acme.example/none)")
    expect team.release(pat, news) fails e and e.message.contains("/news links to /none")
    team.release(pat, team.draft(pat, "Shop", "/shop", "[a](https://shop.acme.example/none)"))
  })
}

table Entry | typed: Str {
  full      | "acme.example"
  below     | "News.acme.example"
  wildcard  | " *.acme.example"
  deeper    | "*.news.acme.example"
  anything  | "*"
}

type Entries = List<Entry> where 1 <= it.size <= 3

test "a broken link can't go live at any name that the server answers to" (entries: Entries)
    with scenarios {
  set_time_limit(2m)
  play(() => {
    pat = signed_in("admin")
    if not starts_with_hosts(entries.map(it => it.typed).join(",")) {
      expect entries.any(it => it is not :full | :below)
      return
    }

    for name in ["acme.example", "news.acme.example", "a.news.acme.example", "shop.example"] {
      if anonymous().with_header("host", name).get("/").status() == 421 { continue }
      id = team.draft(pat, "Lost", "/lost", "[a](https://{name}/none)")
      expect team.release(pat, id) fails e and e.message.contains("links to /none")
    }
  })
}
