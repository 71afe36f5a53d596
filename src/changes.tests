import server/scenarios
import server/scenarios { TestClient }
import ./account { joined, signed_in }
import ./main { play }
import ./team
import ./editor

with scenarios

test "any writer can add a page to a draft, edit it and discard it" {
  play(() => {
    (ann, bo) = (joined("ann"), joined("bo"))
    id = team.start_bundle(ann, "Spring")
    team.add_page(bo, id, "/sale", "Sale", "Half price")
    expect ann.send(Server.editor.open(id, "/sale")).content.body == "Half price"
    expect ann.send(Server.changes.add_page(id, "/sale", "Again")) fails e
      and e.message == "This bundle already has a change to /sale."

    ann.send(Server.changes.discard(team.seen(ann, id), "/sale"))
    expect ann.send(Server.editor.open(id, "/sale")) fails e and e.kind is :not_found
    expect ann.send(Server.changes.remove_page(id, "/sale")) fails e
      and e.message == "There's no page at /sale to remove."
  })
}

test "a screen that's out of date can't overwrite or discard someone else's writing" {
  play(() => {
    (ann, bo) = (joined("ann"), joined("bo"))
    id = team.start_bundle(ann, "Spring")
    team.add_page(ann, id, "/sale", "Sale")
    earlier = team.seen(ann, id)
    team.edit_page(bo, id, "/sale", Content { title: "Sale", body: "Bo's" })

    late_edit = Edit.of(Content { title: "Sale" }, Content { title: "Sale", body: "Ann's" })
    expect ann.send(Server.changes.save_page(id, "/sale", late_edit)) fails e
      and e.code == "changed_elsewhere"
    expect ann.send(Server.changes.discard(earlier, "/sale")) fails e
      and e.code == "changed_elsewhere"
    expect ann.send(Server.editor.open(id, "/sale")).content.body == "Bo's"
  })
}

// Saves /sale with sources that no editor was given. `round` makes them differ from earlier ones.
fn save_made_up(ann: TestClient, id: Str, round: Int, count: Int, id_size: Int, name_size: Int) {
  copied = List.filled_by(count, i => Source {
    bundle_id: "x".repeat(id_size),
    change_number: round * 10_000 + i,
    name: "🍵".repeat(name_size),
  })

  was = ann.send(Server.editor.open(id, "/sale")).content
  typed = Edit.of(was, Content { ..was, body: "Round {round}" })
  _ = ann.send(Server.changes.save_page(id, "/sale", typed, origin: Origin { sources: copied }))
}

test "a writer can't give a page thousands of ties" {
  play(() => {
    ann = joined("ann")
    id = team.draft(ann, "Sale", "/sale")
    expect save_made_up(ann, id, round: 0, count: 2_000, id_size: 1, name_size: 1) fails e
      and e.kind is :invalid
  })
}

test "a writer can't tie a page to an address that no page could have" {
  play(() => {
    ann = joined("ann")
    id = team.draft(ann, "Sale", "/sale")
    source = Source { bundle_id: id, change_number: 0, name: "Sale", address: "/x".repeat(101) }
    typed = Edit.of(Content { title: "Sale" }, Content { title: "Deals" })
    expect ann.send(Server.changes.save_page(id, "/sale", typed, origin: Origin {
      sources: [source],
    })) fails e and e.kind is :invalid
  })
}

test "a page that builds on fifty bundles with the longest names can still be edited" {
  play(() => {
    ann = joined("ann")
    id = team.draft(ann, "Sale", "/sale")
    save_made_up(ann, id, round: 0, count: 50, id_size: id.size, name_size: 80)
    opened = ann.send(Server.editor.open(id, "/sale"))
    typed = Edit.of(opened.content, Content { title: "Deals" })
    _ = ann.send(Server.changes.save_page(id, "/sale", typed, origin: Origin {
      sources: opened.builds_on,
    }))

    expect ann.send(Server.editor.open(id, "/sale")).builds_on.size == 50
  })
}

// The drawn sizes are powers of four.
type Power = Int where 0 <= it <= 4
type Saves = List<(Power, Power, Power)> where it.size <= 10

test "however a page is saved, its ties take less room than its longest text" (saves: Saves) {
  set_time_limit(5m)
  play(() => {
    ann = signed_in("admin")
    id = team.draft(ann, "Sale", "/sale")
    for round, (count, id_size, name_size) in saves {
      _ = save_made_up(ann, id, round, 4.pow(count), 4.pow(id_size), 4.pow(name_size)) fails _
      ties = ann.send(Server.editor.open(id, "/sale")).builds_on
      expect ties.size <= 100 and ties.sum(tie => tie.bundle_id.size + tie.name.size) < 80_000
    }
  })
}
