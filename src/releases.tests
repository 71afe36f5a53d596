import tasks
import server/scenarios { wait }
import ./account { joined, signed_in }
import ./changes
import ./main { play }
import ./page { Content }
import ./people { invited }
import ./team { march, seen }
import ./editor

with scenarios

test "a bundle can't go live before a page that it links to, which then can't be put off" {
  play(() => {
    pat = invited("pat", :publisher).0
    sale = team.draft(pat, "Sale", "/sale", "[Shop](/shop)")
    start = "That would break 1 link. /sale links to /shop, which"
    expect team.schedule(pat, sale, march(5)) fails e and e.message == "{start} nobody has written."

    shop = team.draft(pat, "Shop", "/shop")
    team.schedule(pat, shop, march(4))
    expect team.release(pat, sale) fails e and e.message == "{start} comes later, in “Shop”."
    team.schedule(pat, sale, march(5))
    expect team.schedule(pat, shop, march(5) + 1ms) fails e
      and e.message == "{start} comes later, in “Shop”."
    expect team.cancel(pat, shop) fails e and e.message == "{start} needs “Shop” on the schedule."

    team.schedule(pat, shop, march(5))
    team.cancel(pat, sale)
    team.cancel(pat, shop)
    expect team.cancel(pat, shop) fails e and e.message == "“Shop” isn't scheduled."
  })
}

test "a page can't be removed if a later bundle links to it" {
  play(() => {
    pat = signed_in("admin")
    team.release(pat, team.draft(pat, "Shop", "/shop"))
    team.schedule(pat, team.draft(pat, "Sale", "/sale", "[Shop](/shop)"), march(30))
    closing = team.start_bundle(pat, "Closing")
    pat.send(Server.changes.remove_page(closing, "/shop"))
    expect team.schedule(pat, closing, march(each(2, 30, 31))) fails e
      and e.message.ends_with("/sale links to /shop, which “Closing” removes.")
  })
}

test "bundles that link to each other are scheduled, moved and canceled together" {
  play(() => {
    pat = signed_in("admin")
    (hen, egg) =
      (team.draft(pat, "Hen", "/hen", "[x](/egg)"), team.draft(pat, "Egg", "/egg", "[x](/hen)"))
    for day in [5, 3, 9] {
      expect team.schedule(pat, hen, march(day)) fails e and e.message.contains("would break")
      pat.send(Server.releases.schedule(seen(pat, hen), [seen(pat, egg).value], march(day)))
    }

    expect team.cancel(pat, hen) fails e and e.message.contains("would break")
    pat.send(Server.releases.cancel(seen(pat, hen), [seen(pat, egg).value]))
  })
}

test "a time is refused if it has passed, or if another bundle changes the same page then" {
  play(() => {
    pat = signed_in("admin")
    (red, blue) = (team.draft(pat, "Red", "/sale"), team.draft(pat, "Blue", "/sale"))
    team.schedule(pat, red, march(5))
    expect team.schedule(pat, blue, march(5)) fails e
      and e.message == "“Red” and “Blue” would both change /sale at the same moment."
    expect team.schedule(pat, blue, march(1) - 4h) fails e
      and e.message.starts_with("That time has passed")
  })
}

test "a link that's pasted with the site's own address is checked too" {
  play(() => {
    pat = signed_in("admin")
    expect team.release(
      pat,
      team.draft(pat, "Sale", "/sale", "[x](https://app.example/shop)"),
    ) fails e and e.message.contains("/sale links to /shop")
  })
}

test "an empty bundle can't be scheduled" {
  play(() => {
    pat = signed_in("admin")
    expect team.schedule(pat, team.start_bundle(pat, "Idea"), march(5)) fails e
      and e.message == "“Idea” has no changes in it yet."
  })
}

test "a writer can't change the schedule, or what's on it" {
  play(() => {
    (pat, ann) = (signed_in("admin"), joined("ann"))
    id = team.draft(ann, "Sale", "/sale")
    expect team.schedule(ann, id, march(5)) fails e and e.kind is :forbidden
    expect team.release(ann, id) fails e and e.kind is :forbidden
    team.schedule(pat, id, march(5))
    expect team.cancel(ann, id) fails e and e.kind is :forbidden
    expect team.edit_page(ann, id, "/sale", Content { title: "Mine" }) fails e
      and e.kind is :forbidden
    expect team.add_page(ann, id, "/more", "More") fails e and e.kind is :forbidden
    expect ann.send(Server.changes.remove_page(id, "/")) fails e and e.kind is :forbidden
    expect ann.send(Server.changes.discard(seen(ann, id), "/sale")) fails e and e.kind is :forbidden
  })
}

test "a publisher can edit a scheduled bundle, unless that would break a link" {
  play(() => {
    pat = signed_in("admin")
    id = team.draft(pat, "Sale", "/sale", "[Terms](/terms)")
    team.add_page(pat, id, "/terms", "Terms")
    team.schedule(pat, id, march(5))
    team.edit_page(pat, id, "/terms", Content { title: "Terms", body: "Fair" })
    expect team.edit_page(pat, id, "/terms", Content { title: "Terms", body: "[x](/law)" }) fails e
      and e.message.contains("/terms links to /law")
    expect pat.send(Server.changes.discard(seen(pat, id), "/terms")) fails e
      and e.message.contains("/sale links to /terms")
    expect pat.send(Server.editor.open(id, "/terms")).content.body == "Fair"
  })
}

test "a bundle isn't scheduled if it has been edited since the publisher saw it" {
  play(() => {
    (pat, ann) = (signed_in("admin"), joined("ann"))
    id = team.draft(ann, "Sale", "/sale", "10% off")
    read_by_pat = seen(pat, id)
    team.edit_page(ann, id, "/sale", Content { title: "Sale", body: "90% off" })
    expect pat.send(Server.releases.schedule(read_by_pat, [], march(5))) fails e
      and e.code == "changed_elsewhere"

    other = seen(pat, team.draft(pat, "Shop", "/shop"))
    expect pat.send(Server.releases.release_now(other, [read_by_pat.value])) fails e
      and e.message.starts_with("“Sale” has changed")
    expect seen(pat, other.value.id).value == other.value
  })
}

test "once its time has come, a bundle can't be moved, canceled or edited" {
  play(() => {
    pat = signed_in("admin")
    id = team.draft(pat, "Sale", "/sale")
    team.schedule(pat, id, march(1))
    wait(3h)
    too_late = "This bundle has gone live, so it can't be changed."
    expect team.schedule(pat, id, march(5)) fails e and e.message == too_late
    expect team.cancel(pat, id) fails e and e.message == too_late
    expect team.add_page(pat, id, "/more", "More") fails e and e.message == too_late
  })
}

test "if one publisher cancels a page while another schedules a link to it, only one succeeds" {
  play(() => {
    (pat, quin) = (signed_in("admin"), invited("quin", :publisher).0)
    (shop, sale) =
      (team.draft(pat, "Shop", "/shop"), team.draft(pat, "Sale", "/sale", "[x](/shop)"))
    team.schedule(pat, shop, march(4))
    racing = [
      (copy pat, Server.releases.cancel(seen(pat, shop), [])),
      (copy quin, Server.releases.schedule(seen(quin, sale), [], march(5))),
    ]

    simulate(only: [], () => {
      replies = tasks.map_index(2, i => racing[i].0.post_call(racing[i].1))
      expect replies.count(reply => reply.status() == 200) == 1
      expect replies.count(reply => reply.contains("would break 1 link")) == 1
    })
  })
}
