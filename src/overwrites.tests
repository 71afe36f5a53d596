import test_tabs { css }
import server/scenarios
import ./account { joined, signed_in }
import ./changes
import ./main { play }
import ./page { Content }
import ./team { march }

test "the team is warned that a scheduled edit would undo a quick fix" with scenarios, test_tabs {
  play(() => {
    pat = signed_in("admin")
    team.release(pat, team.draft(pat, "Home", "/", "Helo"))
    (spring, fix) = (team.start_bundle(pat, "Spring"), team.start_bundle(pat, "Typo"))
    team.edit_page(pat, spring, "/", Content { title: "Home", body: "Helo, spring" })
    team.edit_page(pat, fix, "/", Content { title: "Home", body: "Hello" })
    team.schedule(pat, spring, march(5))
    tab = pat.open_tab("/studio/bundles/{spring}")
    expect tab.count(css(".overwrite")) == 0

    tab.visit("/studio/bundles/{fix}")
    tab.click("Release now…")
    expect tab.texts(css(".overwrite"))
      == ["Spring would replace the version of / from Typo, and wasn't written from it."]
    tab.click("Go live")

    // Editing it some more isn't the same as having checked.
    team.edit_page(pat, spring, "/", Content { title: "Home", body: "Helo, spring!" })
    tab.visit("/studio/bundles/{spring}")
    expect tab.has_text(css(".overwrite"), "This replaces the version from Typo")
    expect joined("ann").send(Server.changes.accept_base(spring, "/", none)) fails e
      and e.kind is :forbidden
    tab.click("I've checked")
    expect tab.count(css(".overwrite")) == 0
  })
}
