// The site is given another name after its pages were saved.
import test_tabs { css, open_tab }
import server/scenarios
import server/scenarios { TestClient, checkpoint, program_is_running, start, stored_rows, wait }
import ./account { signed_in }
import ./changes
import ./main { play }
import ./page { Content }
import ./review
import ./team { march }

with scenarios

// Restarts the server with just this name, and returns whether it started.
pub fn starts_as(name: Str) -> Bool {
  start(["SITE_URL=https://{name}"])
  program_is_running()
}

// / and /shop go live under staging.example. Returns their bundle's id.
fn open_site(pat: TestClient, home: Str) -> Text {
  expect starts_as("staging.example")
  id = team.draft(pat, "Opening", "/", home)
  team.add_page(pat, id, "/shop", "Shop")
  team.release(pat, id)
  id
}

fn removing_shop(pat: TestClient) -> Text {
  id = team.start_bundle(pat, "Retire")
  pat.send(Server.changes.remove_page(id, "/shop"))
  id
}

const keeps_shop = "That would break 1 link. / links to /shop, which “Retire” removes."

test "a link to the site's new name is checked, previewed and shown like any other" with test_tabs {
  play(() => {
    pat = signed_in("admin")
    _ = open_site(pat, "[Buy](https://acme.example/shop) [Gone](https://other.example/gone)")
    saved = stored_rows("bundles")
    expect starts_as("acme.example")
    expect saved.size == 1 and stored_rows("bundles") == saved
    expect team.release(pat, removing_shop(pat)) fails e and e.message == keeps_shop

    sale = team.start_bundle(pat, "Sale")
    team.edit_page(pat, sale, "/shop", Content { title: "Half price" })
    team.schedule(pat, sale, march(5))
    tab = pat.open_tab("/studio/preview?at={march(5)}")
    expect tab.attribute("Gone", "href") == "https://other.example/gone"
    tab.click("Buy")
    expect tab.texts(css(".website h1")) == ["Half price"]
    expect open_tab("/", browser: "visitor").attribute("Buy", "href") == "/shop"
  })
}

test "a name that would break links is refused until they're mended, whatever the past had" {
  play(() => {
    pat = signed_in("admin")
    _ = open_site(pat, "[Jobs](https://acme.example/jobs)")
    spring = team.draft(pat, "Spring", "/spring", "[Menu](https://acme.example/menu.pdf)")
    team.schedule(pat, spring, march(5))
    since = checkpoint()
    expect not starts_as("acme.example")
    expect since.was_logged("/ in Opening links to /jobs, which would be missing now")
    expect since.was_logged(
      "/spring in Spring links to /menu.pdf, which would be missing at 2027-03-05T12:00:00"
    )

    expect since.was_logged("mend them under the earlier settings")

    expect starts_as("staging.example")
    team.release(pat, team.draft(pat, "Jobs", "/jobs"))
    team.cancel(pat, spring)
    expect starts_as("acme.example")
    problems = (pat.send(Server.review.of(spring)).forecast else never).problems
    expect problems.map(it => (it.from, it.to)) == [("/spring", "/menu.pdf")]
    expect team.schedule(pat, spring, march(5)) fails e and e.kind is :invalid
  })
}

test "a link that was internal when it was saved stays so" with test_tabs {
  play(() => {
    pat = signed_in("admin")
    _ = open_site(pat, "[New](https://acme.example/shop) [Old](https://staging.example/shop)")
    expect team.schedule(pat, removing_shop(pat), march(8)) fails e and e.message == keeps_shop
    expect starts_as("acme.example")
    tab = open_tab("/")
    expect tab.attribute("New", "href") == "/shop" and tab.attribute("Old", "href") == "/shop"
  })
}

test "a name is refused if a link would only break later" {
  play(() => {
    pat = signed_in("admin")
    _ = open_site(pat, "[Buy](https://acme.example/shop)")
    team.schedule(pat, removing_shop(pat), march(8))
    since = checkpoint()
    expect not starts_as("acme.example")
    expect since.was_logged(
      "/ in Opening links to /shop, which would be missing at 2027-03-08T12:00:00"
    )
  })
}
