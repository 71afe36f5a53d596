import test_tabs { css }
import server/scenarios
import ./account { signed_in }
import ./changes
import ./main { play }
import ./page { Content }
import ./team { march }

test "the tables list every page and bundle, with what's planned" with scenarios, test_tabs {
  play(() => {
    pat = signed_in("admin")
    tab = pat.open_tab("/studio/pages")
    expect tab.is_visible("There are no pages to show.")

    first = team.draft(pat, "Shop", "/shop", "[a](/shop)")
    team.add_page(pat, first, "/", "Home", "[a](/shop)")
    team.add_page(pat, first, "/gone", "Gone", "[a](/)")
    team.release(pat, first)
    (tidying, idea) = (team.start_bundle(pat, "Tidy"), team.start_bundle(pat, "Idea"))
    pat.send(Server.changes.remove_page(tidying, "/gone"))
    team.release(pat, tidying)
    pat.send(Server.changes.remove_page(idea, "/shop"))
    sale = team.draft(pat, "Sale", "/sale", "[a](/)")
    team.edit_page(pat, sale, "/shop", Content { title: "Cheap" })
    team.schedule(pat, sale, march(5))

    tab.reload()
    expect tab.texts(css("td:nth-child(2)")) == ["Home", "Sale", "Shop"]
    expect tab.texts(css("td .badge")) == ["Live", "Not live", "Live"]
    expect tab.texts(css("td:nth-child(4)")) == ["", "", "/"]
    expect tab.texts(css("tr:last-child .plans a, tr:last-child .plans small"))
      == ["Sale", "Mar 5, 2027", "Idea", "not scheduled"]

    tab.click("Bundles")
    expect tab.texts(css("tr:first-child td"))
      == ["Sale", "Scheduled", "Fri, Mar 5, 2027, 12:00 PM", "Admin", "2"]
    expect tab.texts(css("td .badge")) == ["Scheduled", "Draft", "Released", "Released"]
  })
}
