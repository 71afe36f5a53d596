import test_tabs { css }
import server/scenarios
import server/scenarios { becomes_true, wait }
import ./account { joined, signed_in }
import ./changes
import ./main { play }
import ./team { march }

with scenarios

test "a writer adds a page, and sees which of its links would break" with test_tabs {
  play(() => {
    (pat, ann) = (signed_in("admin"), joined("ann"))
    team.release(pat, team.draft(pat, "Shop", "/shop"))
    team.schedule(pat, team.draft(pat, "Club", "/club"), march(5))
    id = team.start_bundle(ann, "Spring")
    tab = ann.open_tab("/studio/bundles/{id}")
    tab.click("Add a page")
    tab.type("Title", "Sale")
    for (address, refusal) in [
      ("/studio", "/studio is taken"),
      ("/shop", "already a page at /shop"),
    ] {
      tab.type("Address", address)
      tab.click("Start writing")
      expect tab.has_text(css("dialog"), refusal)
    }

    tab.type("Address", "/sale")
    tab.click("Start writing")
    tab.type("Text", "[shop](/shop) [club](/club) [here](/sale) [lost](/lost)")
    expect tab.texts(css(".broken")) == ["club", "lost"]
    expect tab.texts(css(".alert")) == [
      "/club won't be there unless “Club” goes live first, or at the same time.",
      "There will be no page at /lost.",
    ]

    tab.type("Text", "Café [club](/c")
    tab.press_in("Text", "enter")
    tab.click("Save page")
    expect tab.address() == "/studio/bundles/{id}"
    expect ann.send(Server.editor.open(id, "/sale")).content.body == "Café [club](/club)"
  })
}

test "a writer isn't told that another bundle could bring a page that theirs removes"
    with test_tabs {
  play(() => {
    pat = signed_in("admin")
    team.release(pat, team.draft(pat, "Shop", "/shop", "Helo"))
    team.reword(pat, team.start_bundle(pat, "Typo"), "/shop", "Helo", "Hello")
    closing = team.draft(pat, "Closing", "/goodbye")
    pat.send(Server.changes.remove_page(closing, "/shop"))
    tab = pat.open_tab("/studio/bundles/{closing}/edit?page=/goodbye")
    tab.type("Text", "[Shop](/shop)")
    expect tab.texts(css(".alert")) == ["There will be no page at /shop."]
  })
}

test "a writer edits one live page and removes another, and then thinks again" with test_tabs {
  play(() => {
    (pat, ann) = (signed_in("admin"), joined("ann"))
    team.release(pat, team.draft(pat, "Shop", "/shop", "Open"))
    team.release(pat, team.draft(pat, "Winter", "/winter"))
    _ = team.draft(pat, "Club", "/club")
    tab = ann.open_tab("/studio/bundles/{team.start_bundle(ann, "Spring")}")
    tab.click("Edit a page")
    tab.click(css(".target strong", text: "/shop"))
    expect tab.value("Text") == "Open"
    tab.type("Text", "Closed")
    tab.set_network(each(:ok, :lost_reply(1)))
    tab.click("Save page")
    wait(45s)

    tab.click("Remove a page")
    expect tab.texts(css(".target strong")) == ["/winter"]
    tab.click(css(".target"))
    expect tab.texts(css(".change hgroup p")) == ["Edit · /shop", "Removal · /winter"]
    tab.click("Discard /winter")
    tab.click("Discard it")
    expect tab.texts(css(".change hgroup p")) == ["Edit · /shop"]
  })
}

test "a writer is told if the bundle is scheduled while they type, and keeps their text"
    with test_tabs {
  play(() => {
    (pat, ann) = (signed_in("admin"), joined("ann"))
    id = team.draft(ann, "Sale", "/sale")
    tab = ann.open_tab("/studio/bundles/{id}/edit?page=/sale")
    tab.type("Text", "One more thing")
    team.schedule(pat, id, march(5))
    expect becomes_true(5s, () => tab.is_visible("Only a publisher can edit a scheduled bundle."))
    expect tab.is_disabled("Save page") and tab.value("Text") == "One more thing"
  })
}
