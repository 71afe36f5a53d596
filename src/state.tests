// These tests break each rule in `State.rules` on purpose. The mutations never do, so nothing else
// would notice if a rule were weakened or removed.
import ../share/sources { Source }
import ./bundle { Change, Details, Stage }
import ./page { Content, Page }
import ./timeline { hour }

// One of Ann's bundles, which writes one page, or removes it if there's no body.
fn changing(address: Str, body: Str?, stage: Stage) -> Bundle {
  var made = Bundle { details: Details { name: "A bundle" }, author_id: "ann", stage }
  made.changes[address] = Change {
    page: body.map(text => Frozen.of(Page(Content { title: "A page", body: text }))),
  }

  made.record(:started, "ann", hour(0))
  made
}

fn at(number: Int) -> Stage { :scheduled(hour(number)) }

// It's hour 10, and the home page has just gone live. /shop comes at 20, and /sale links to it
// from 30. One of two drafts builds on /shop.
fn broken_rule(user_id: Str, role: Role, make_edit: fn(edit State)) -> Text? {
  var before = State {}
  before.save("live", changing("/", "", at(10)))
  before.save("shop", changing("/shop", "", at(20)))
  before.save("sale", changing("/sale", "[Shop](/shop)", at(30)))
  before.save("draft", changing("/jobs", "", :draft))
  before.save("tied", building_on("shop", 0, :draft))
  var after = copy before, tx = saved_state.fake_tx(user_id, hour(10), role.rank())
  make_edit(edit after)
  saved_state.run_rules(before, after, edit tx)
  tx.broken_rule.map(rule => "{rule.text()}")
}

// As a mutation does, this adds an event to the bundle's history.
fn saving(role: Role, id: Str, take saved: Bundle) -> Text? {
  saved.record(:described, "ann", hour(10))
  broken_rule("ann", role, current => current.save(id, saved))
}

test "only a publisher can set someone else's name" {
  expect broken_rule("ann", :writer, current => current.names.put("ann", "Ann")) is none
  expect broken_rule("bo", :writer, current => current.names.put("ann", "Ann")) is not none
  expect broken_rule("bo", :publisher, current => current.names.put("ann", "Ann")) is none
}

test "no invitation outlasts its sender's right to invite" {
  (role, is_disabled) = (each(Role.writer, :publisher, :admin), each(true, false))
  var after = State {}, tx = saved_state.fake_tx("ann", hour(10), Role.admin.rank())
  sender = members.add_account(edit tx, "pat@example.com", members.no_password(), database)
  guest = members.add_account(edit tx, "bo@example.com", members.no_password(), database)
  members.set_role(edit tx, sender.id, role.rank(), members.allowed_by_app(), database)
  if is_disabled {
    members.disable(edit tx, sender.id, members.allowed_by_app(), database)
  }

  after.inviters.put(guest.id, sender.id)
  saved_state.run_rules(State {}, after, edit tx)
  expect (tx.broken_rule is none) == (role is not :writer and not is_disabled)
}

test "a bundle that has gone live never changes" {
  rule = "a bundle that has gone live never changes"
  expect saving(:admin, "live", changing("/", "New", each(at(10), at(11), :draft))) == rule
  expect broken_rule("ann", :admin, current => current.bundles.remove("live")) == rule
}

test "nothing is scheduled for a time that has passed" {
  expect saving(:publisher, "draft", changing("/jobs", "", at(10))) is none
  expect saving(:publisher, each("draft", "new"), changing("/jobs", "", at(9)))
    == "nothing is scheduled for a time that has passed"
}

test "only a publisher changes what's on the schedule" {
  rule = "only a publisher changes what's on the schedule"
  expect saving(:writer, "draft", changing("/jobs", "", at(40))) == rule
  expect saving(:writer, "sale", changing("/sale", "", each(at(30), at(40), :draft))) == rule
  expect broken_rule("ann", :writer, current => current.bundles.remove("sale")) == rule
}

test "a writer can't delete someone else's bundle" {
  expect broken_rule("ann", :writer, current => current.bundles.remove("draft")) is none
  expect broken_rule("bo", :publisher, current => current.bundles.remove("draft")) is none
  expect broken_rule("bo", :writer, current => current.bundles.remove("draft")) is not none
}

test "no link is broken, now or later, though a draft's may be" {
  rule = "no link is broken, now or later"
  expect saving(:writer, "draft", changing("/jobs", "[x](/nowhere)", :draft)) is none
  expect saving(:publisher, "shop", changing("/shop", "", at(30))) is none
  expect saving(:publisher, "shop", changing("/shop", "", each(at(31), :draft))) == rule
  expect saving(:publisher, "new", changing("/shop", none, at(99))) == rule
  expect saving(:publisher, "new", changing("/jobs", "[x](/shop)", at(10))) == rule
}

test "a new name is judged like a move" {
  var before = State {}
  before.save("live", changing("/", "[x](https://acme.example/gone)", at(5)))
  (name, rule) =
    each(("acme.example", some("no link is broken, now or later")), ("b.example", none))
  var after = copy before, tx = saved_state.fake_tx("", hour(10))
  after.own_hosts = [name]
  saved_state.run_rules(before, after, edit tx)
  expect tx.broken_rule.map(it => "{it.text()}") == rule
}

test "two bundles never change the same page at the same moment" {
  expect saving(:publisher, "new", changing("/shop", "Rival", at(21))) is none
  expect saving(:publisher, "new", changing("/shop", "Rival", at(20)))
    == "two bundles never change the same page at the same moment"
}

fn building_on(bundle_id: Str, change_number: Int, stage: Stage) -> Bundle {
  var made = changing("/shop", "", stage)
  source = Source { bundle_id, change_number, name: "A bundle" }
  made.set_page("/shop", Page(Content { title: "More" }), base: none, builds_on: [source])
  made
}

test "a page only goes live after what it builds on, though a draft holds nothing up" {
  rule = "a page only goes live after what it builds on"
  expect saving(:publisher, "new", building_on("shop", 0, at(21))) is none
  expect saving(:writer, "new", building_on("deleted", 0, each(:draft, :ready))) is none
  expect saving(:publisher, "new", building_on("shop", 0, at(19))) == rule
  expect saving(:publisher, "new", building_on("shop", 1, at(21))) == rule
  expect saving(:publisher, "new", building_on(each("deleted", "live", "new"), 0, at(21))) == rule
}

test "a page may build on a change to another address, which then has to be there and go first" {
  (day, original): (Int, Text) = (each(19, 20, 21), each("/shop", "/jobs"))
  var made = changing("/copy", "", at(day))
  source = Source { bundle_id: "shop", change_number: 0, name: "Shop", address: original }
  made.set_page("/copy", Page(Content { title: "Copy" }), base: none, builds_on: [source])
  expect saving(:publisher, "new", made)
    == if day == 21 and original == "/shop" {
      none
    } else {
      "a page only goes live after what it builds on"
    }
}

test "only discarding or combining a change ends its ties" {
  expect saving(:writer, "tied", numbered("/jobs", 1)) is none
  expect saving(:writer, "tied", building_on("shop", 0, :ready)) is none
  expect saving(:admin, "tied", changing("/shop", "Retyped", :draft))
    == "only discarding or combining a change ends its ties"

  address = each("/shop", "/jobs")
  var combined = changing("/shop", "Combined", :draft)
  combined.record(each(:brought_up_to_date(address), :carried_into([address])), "ann", hour(10))
  expect (broken_rule("ann", :writer, it => it.save("tied", combined)) is none)
    == (address == "/shop")
}

fn numbered(address: Text, number: Int) -> Bundle {
  var made = changing(address, "", :draft)
  made.changes[address].number = number
  made
}

test "each edit adds an event, and no number is used again" {
  rule = "each edit adds an event, and no number is used again"
  expect saving(:writer, "draft", each(numbered("/jobs", 0), numbered("/news", 1))) is none
  expect saving(:writer, "draft", each(numbered("/jobs", 1), numbered("/news", 0))) == rule
  unrecorded = changing("/jobs", "Retyped", :draft)
  expect broken_rule("ann", :writer, current => current.save("draft", unrecorded)) == rule
}

test "a change is numbered by one of its bundle's events" {
  expect saving(:writer, each("draft", "new"), numbered("/news", 2))
    == "a change is numbered by one of its bundle's events"
}
