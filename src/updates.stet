// Bringing one page up to date by hand, with a person to settle its conflicts.
import calls { Seen }
import server/backend { Now, Tx, User }
import ./access
import ./changes
import ./combining
import ./combining { Behind, Incoming }
import ./merge { Answer, Obstacle, Piece }
import ./page { Page }
import ./schedule { Named, Schedule }
import ./stamps { Stamper }
import ./state { State }
import ./ties
import ./ties { Tie }
import ./timeline

pub type Prospect = ready(page: Page, ties: List<Tie>) | blocked(Obstacle)

// `stamp` stands for the versions that were compared, and doesn't depend on the answers.
pub data Comparison {
  stamp: Text,
  incoming: Named,
  conflicts: List<Piece>,
  before: Page,
  after: Prospect,
}

// Shows what `save` would make of the page with these answers.
export query compare(
  user: User,
  db: State,
  now: Now,
  id: Text,
  address: Text,
  answers: List<Answer>,
) -> Comparison {
  _ = access.bundle(db, user, now, id, :write)
  schedule = access.schedule(db, user, now)
  found = find(schedule, id, address)
  after: Prospect = {
    change = found.page.combined(answers)
    page = change.page else panic("combining never removes a page")
    own_ties = ties.of_page(schedule, id, address, change.builds_on, change.trails)
    Prospect.ready(page.under(db.own_hosts), own_ties)
  } catch obstacle {
    Prospect.blocked(obstacle)
  }

  Comparison {
    stamp: found.stamp,
    incoming: found.incoming,
    conflicts: found.page.conflicts(),
    before: found.page.own.under(db.own_hosts),
    after,
  }
}

export mutation save(
  user: User,
  edit db: State,
  edit tx: Tx,
  id: Text,
  address: Text,
  shown: Seen<Text>,
  answers: List<Answer>,
) {
  // What's saved is what `compare` makes of the very versions that it stamped.
  claim if succeeds {
    find(access.schedule(old db, user, tx.now), id, address) returns compared
      and compared.stamp == shown.value
      and compared.page.combined(answers) returns change
      and identical(db.bundle(id)?.changes.get(address), some(change))
  }

  var saved = access.bundle(db, user, tx.now, id, :write)
  found = find(access.schedule(db, user, tx.now), id, address)
  shown.check_unchanged(
    found.stamp,
    "One of these versions has changed since you saw it. Look it over, and try again.",
  )

  saved.changes[address] = found.page.combined(answers) catch obstacle {
    fail calls.invalid(obstacle.advice)
  }

  changes.save_changes(edit db, user, tx, id, saved, :brought_up_to_date(address))
}

type Found { page: Behind, incoming: Named, stamp: Text }

// The incoming version is the one that the bundle's screen warns of.
fn find(schedule: Schedule, id: Text, address: Text) -> Found {
  claim if succeeds {
    identical(schedule.bundles.get(id)?.changes.get(address), some(result.page.change))
  }

  nothing_to_do = calls.invalid("There's nothing to bring {address} up to date with.")
  saved = schedule.bundle(id)
  change = saved.changes.get(address) else fail nothing_to_do
  at = saved.expected_at(schedule.now)
  replaced = timeline.last_before(schedule.versions(), address, at) else fail nothing_to_do
  bundle_id = replaced.bundle_id
  earlier = Incoming { bundle_id, change: schedule.change(bundle_id, address) }
  live = schedule.live_content(address)
  page = combining.behind(schedule, id, address, change, earlier, live) else fail nothing_to_do

  var stamper = Stamper()
  stamper.add_content(live)
  stamper.add(bundle_id)
  stamper.add_change(earlier.change)
  stamper.add_change(change)
  Found { page, incoming: schedule.named(bundle_id), stamp: stamper.stamp() }
}
