import test_tabs { css }
import server/scenarios
import ./account { joined, signed_in }
import ./changes
import ./main { play }
import ./page { Content }
import ./team { march }

test "each change is compared with the site just before the bundle" with scenarios, test_tabs {
  play(() => {
    pat = signed_in("admin")
    first = team.draft(pat, "Prices", "/prices", "It costs ten")
    team.add_page(pat, first, "/winter", "Winter")
    team.release(pat, first)
    (rise, sale) = (team.start_bundle(pat, "Rise"), team.draft(pat, "Sale", "/sale"))
    team.edit_page(pat, rise, "/prices", Content { title: "Prices", body: "It costs twelve" })
    team.edit_page(pat, sale, "/prices", Content { title: "Prices", body: "It costs six" })
    pat.send(Server.changes.remove_page(sale, "/winter"))
    team.schedule(pat, rise, march(4))
    team.schedule(pat, sale, march(5))

    tab = joined("ann").open_tab("/studio/bundles/{sale}")
    expect tab.texts(css(".change hgroup h3")) == ["Prices", "Sale", "Winter"]
    expect tab.texts(css(".change hgroup p"))
      == ["Edit · /prices", "New page · /sale", "Removal · /winter"]
    expect tab.texts(css("details[open] del")) == ["twelve"]
    expect tab.texts(css("details[open] ins")) == ["six"]
    expect tab.is_visible("Fri, Mar 5, 2027, 12:00 PM")
  })
}
