import test_tabs { BrowserTab, css }
import server/scenarios
import server/scenarios { TestClient }
import ./account { joined, signed_in }
import ./changes
import ./main { play }
import ./page { Content }
import ./review
import ./studio { open_dialog }
import ./team { march }

test "the team is warned that a scheduled edit would undo a quick fix" with scenarios, test_tabs {
  play(() => {
    pat = signed_in("admin")
    team.release(pat, team.draft(pat, "Home", "/", "Helo"))
    (spring, fix) = (team.start_bundle(pat, "Spring"), team.start_bundle(pat, "Typo"))
    team.edit_page(pat, spring, "/", Content { title: "Home", body: "Helo, spring" })
    team.edit_page(pat, fix, "/", Content { title: "Home", body: "Hello" })
    team.schedule(pat, spring, march(5))
    tab = pat.open_tab("/studio/bundles/{spring}")
    expect tab.count(css(".overwrite")) == 0

    tab.visit("/studio/bundles/{fix}")
    tab.click("Release now…")
    expect tab.texts(css(".overwrite"))
      == ["Spring would replace the version of / from Typo, and wasn't written from it."]
    tab.click("Go live")

    // Editing it some more isn't the same as having checked.
    team.edit_page(pat, spring, "/", Content { title: "Home", body: "Helo, spring!" })
    tab.visit("/studio/bundles/{spring}")
    expect tab.has_text(css(".overwrite"), "This replaces the version from Typo")
    expect joined("ann").send(Server.changes.accept_base(spring, "/", none)) fails e
      and e.kind is :forbidden
    tab.click("I've checked")
    expect tab.count(css(".overwrite")) == 0
  })
}

// /shop is live, and Retire removes it on March 8. Returns its id.
fn retiring_shop(pat: TestClient) -> Text {
  team.release(pat, team.draft(pat, "Shop", "/shop", "Beans"))
  retire = team.start_bundle(pat, "Retire")
  pat.send(Server.changes.remove_page(retire, "/shop"))
  team.schedule(pat, retire, march(8))
  retire
}

test "the team is warned that a scheduled removal would undo a rewrite" with scenarios, test_tabs {
  play(() => {
    pat = signed_in("admin")
    (retire, new_shop) = (retiring_shop(pat), team.start_bundle(pat, "New Shop"))
    expect pat.send(Server.review.of(retire)).overwrites.is_empty()
    team.reword(pat, new_shop, "/shop", "Beans", "Beans and cups")
    tab = open_dialog(pat, new_shop, "Schedule…", day: 5)
    expect tab.texts(css(".overwrite"))
      == ["Retire would remove the version of /shop from New Shop, and wasn't checked against it."]
    tab.click("Set this time")
    expect tab.is_visible("Goes live")

    for (from, to) in [("cups", "mugs"), ("mugs", "pots")] {
      tab.visit("/studio/bundles/{retire}")
      expect tab.has_text(css(".overwrite"), "This removes the version from New Shop")
      expect tab.has_text(css(".page-diff"), "Beans and {from}")
      tab.click("I've checked")
      expect tab.count(css(".overwrite")) == 0
      team.reword(pat, new_shop, "/shop", from, to)
    }
  })
}

test "there's no warning about removing a page that's already gone" with scenarios, test_tabs {
  play(() => {
    pat = signed_in("admin")
    (retire, new_shop) = (retiring_shop(pat), team.start_bundle(pat, "New Shop"))
    pat.send(Server.changes.remove_page(new_shop, "/shop"))
    tab = open_dialog(pat, new_shop, "Schedule…", day: 5)
    expect tab.count(css(".overwrite")) == 0
    tab.click("Set this time")
    tab.visit("/studio/bundles/{retire}")
    expect tab.is_visible("Goes live") and tab.count(css(".overwrite")) == 0
  })
}
