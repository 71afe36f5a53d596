// The site and the bundles that the tests of combining start from.
import server/scenarios { TestClient }
import ./account { signed_in }
import ./editor
import ./page { Body, Content }
import ./review
import ./team { march, waiting }

// /shop and / are live. Returns a publisher.
pub fn open_site() -> TestClient {
  pat = signed_in("admin")
  first = team.draft(pat, "Home", "/", "Welcome\nPrice 10\nOpen 9 to 5\nCall 111")
  team.add_page(pat, first, "/shop", "Shop")
  team.release(pat, first)
  pat
}

// Starts a draft that changes some words on the home page.
pub fn editing(pat: TestClient, name: Str, aim: Moment?, from: Str, to: Str) -> Text {
  id = team.start_bundle(pat, name, aiming_for: aim)
  team.reword(pat, id, "/", from, to)
  id
}

pub fn launch(pat: TestClient) -> Text { waiting(pat, "Launch", 10, "/", "Welcome", "Meet Nova") }
pub fn fix(pat: TestClient) -> Text { editing(pat, "Fix", none, "Price 10", "Price 12") }

pub fn sale(pat: TestClient) -> Text {
  waiting(pat, "Sale", 5, "/", "Welcome", "Welcome\nHalf price")
}

pub fn hours(pat: TestClient) -> Text { waiting(pat, "Hours", 8, "/", "9 to 5", "8 to 6") }
pub fn phone(pat: TestClient) -> Text { waiting(pat, "Phone", 12, "/", "111", "222") }

// A bundle's home page, with a bar for each line break.
pub fn text(pat: TestClient, id: Str) -> Text {
  pat.send(Server.editor.open(id, "/")).content.body.replace("\n", "|")
}

pub fn live_text() -> Text { team.visitors_read("/").join("|") }

pub fn is_warned(pat: TestClient, id: Str) -> Bool {
  not pat.send(Server.review.of(id)).overwrites.is_empty()
}

pub fn retitle(pat: TestClient, id: Str, title: Str) {
  team.edit_page(pat, id, "/", Content { ..pat.send(Server.editor.open(id, "/")).content, title })
}

fn body(lines: Str) -> Body { Body.of(lines.replace("|", "\n")) else panic("it's short") }

// /drinks is live too, with these lines. A bar stands for a line break.
pub fn open_cafe(lines: Str) -> TestClient {
  pat = open_site()
  team.release(pat, team.draft(pat, "Drinks", "/drinks", body(lines)))
  pat
}

// Starts a bundle that gives /drinks these lines. It's scheduled if it has a day.
pub fn serving(pat: TestClient, name: Str, day: Int?, lines: Str) -> Text {
  id = team.start_bundle(pat, name, aiming_for: day.map(it => march(it)))
  team.edit_page(pat, id, "/drinks", Content { title: "Drinks", body: body(lines) })
  if day is some(it) { team.schedule(pat, id, march(it)) }
  id
}

pub fn drinks(pat: TestClient, id: Str) -> Text {
  pat.send(Server.editor.open(id, "/drinks")).content.body.replace("\n", "|")
}
