// What the team is told about broken links, read from the page.
import test_tabs { css, open_blank_tab, role }
import server/scenarios
import server/scenarios { wait }
import ./account { joined, sign_in_by_form, signed_in }
import ./main { play }
import ./page { Content }
import ./studio { open_dialog }
import ./team { march }
import ./bundles

with scenarios

test "a publisher sees what a time would break, and picks one in their own zone" with test_tabs {
  play(() => {
    pat = signed_in("admin")
    team.schedule(pat, team.draft(pat, "Shop", "/shop"), march(5))
    team.schedule(pat, team.draft(pat, "Jobs", "/jobs"), march(4))
    tab = open_blank_tab()
    tab.set_time_zone("America/New_York")
    tab.visit("/studio/bundles/{team.draft(pat, "Sale", "/sale", "[x](/shop)")}")
    sign_in_by_form(tab, "admin", "a-password")
    tab.click("Schedule…")
    tab.type("Release time", "2027-03-03T07:00")
    expect tab.texts(css("dialog .problems p")) == ["/sale links to /shop"]
    expect tab.texts(css("dialog .problems small")) == [
      "That page doesn't come until Fri, Mar 5, 2027, 7:00 AM, in Shop. The link is from Sale, and breaks on Wed, Mar 3, 2027, 7:00 AM.",
    ]
    tab.type("Release time", "2027-03-05T06:59")
    expect tab.is_disabled("Set this time")

    tab.type("Release time", "2027-03-05T07:00")
    tab.click("Set this time")
    expect tab.texts(css(".release-time")) == ["Fri, Mar 5, 2027, 7:00 AM"]
    tab.click("Move…")
    tab.type("Release time", "9999-12-30T07:00")
    tab.click("Set this time")
    expect tab.texts(css(".release-time")) == ["Thu, Dec 30, 9999, 7:00 AM"]
  })
}

test "a bundle that another relies on is only canceled together with it" with test_tabs {
  play(() => {
    pat = signed_in("admin")
    shop = team.draft(pat, "Shop", "/shop")
    team.schedule(pat, shop, march(4))
    team.schedule(pat, team.draft(pat, "Sale", "/sale", "[x](/shop)"), march(5))
    tab = open_dialog(pat, shop, "Cancel release…")
    expect tab.texts(css("dialog .problems p")) == ["/sale links to /shop"]
      and tab.is_disabled("Take it off")
    tab.type("Together with", "sa")
    tab.click(role(:option, "Sale"))
    tab.click("Take it off")
    expect pat.send(Server.bundles.list()).map(it => it.status) == [:draft, :draft]
  })
}

test "the dialog names a clash, and only offers a time that has none" with test_tabs {
  play(() => {
    pat = signed_in("admin")
    (red, blue) = (team.draft(pat, "Red", "/sale"), team.draft(pat, "Blue", "/sale"))
    team.schedule(pat, red, march(5))
    tab = open_dialog(pat, blue, "Schedule…", day: 5)
    expect tab.texts(css("dialog .problems p")) == ["/sale would be changed twice at once"]
    expect tab.is_disabled("Set this time")

    tab.type("Release time", "2027-03-05T12:01")
    tab.click("Set this time")
    expect tab.texts(css(".release-time")) == ["Fri, Mar 5, 2027, 12:01 PM"]
  })
}

test "a publisher is stopped once if a writer changes the bundle as they decide" with test_tabs {
  play(() => {
    (pat, ann) = (signed_in("admin"), joined("ann"))
    id = team.draft(ann, "Sale", "/sale", "10% off")
    tab = open_dialog(pat, id, "Release now…")
    team.edit_page(ann, id, "/sale", Content { title: "Sale", body: "90% off" })
    wait(3s)
    tab.click("Go live")
    expect tab.has_text(css("dialog"), "changed since") and tab.is_visible("Not scheduled")

    tab.set_network(each(:ok, :lost_reply(1)))
    tab.click("Go live")
    wait(45s)
    expect tab.is_visible("Went live")
      and tab.count(css(".activity p", text: "Admin released it")) == 1
    expect not tab.is_visible("Move…") and not tab.is_visible("Add a page")
  })
}

test "a writer sees a draft's broken links, but no way to schedule it" with test_tabs {
  play(() => {
    ann = joined("ann")
    _ = team.draft(ann, "Club", "/club")
    tab = ann.open_tab(
      "/studio/bundles/{team.draft(ann, "Sale", "/sale", "[x](/club) [y](/lost)")}"
    )
    expect tab.is_visible("If it went live now")
    expect tab.texts(css(".problems small")) == [
      "That page needs Club on the schedule. The link is from Sale.",
      "Nobody has written that page. The link is from Sale.",
    ]
    expect not tab.is_visible("Schedule…") and not tab.is_visible("Release now…")
  })
}

test "a link with no address is broken, and the writer is told to give one" with test_tabs {
  play(() => {
    pat = signed_in("admin")
    team.release(pat, team.draft(pat, "Home", "/"))
    (target, told) = each(
      ("#faq", "/sale links to #faq"),
      ("?x=1", "/sale links to ?x=1"),
      ("", "/sale links to nothing"),
    )

    id = team.draft(pat, "Sale", "/sale", "[a]({target})")
    expect team.schedule(pat, id, march(5)) fails e
      and e.message
        == "That would break 1 link. {told}, which has no address. Give the page's address."
    tab = pat.open_tab("/studio/bundles/{id}")
    expect tab.texts(css(".problems p")) == [told]
    expect tab.has_text(css(".problems small"), "Give the page's address")

    tab.click("Preview it")
    expect tab.texts(css("a.broken")) == ["a"] and tab.count(css("a.broken[href]")) == 0
    tab.visit("/studio/bundles/{id}/edit?page=/sale")
    expect tab.texts(css(".broken")) == ["a"]
      and tab.has_text(css(".alert"), "Give the page's address")
  })
}
