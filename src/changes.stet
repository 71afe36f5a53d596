// Putting new pages, edits and removals in a bundle.
import calls { Edit, Seen }
import server/backend { Tx, User }
import ../share/addresses
import ../share/addresses { Address }
import ../share/sources
import ../share/sources { Source }
import ./access
import ./bundle { Bundle, BundleName, Happening, Revision, Stage, Trails }
import ./editor
import ./origin { Origin }
import ./page { Content, Page, Title }
import ./releases
import ./schedule { Schedule }
import ./state
import ./state { State }
import ./trails

// The page starts blank, or with the text that the editor would show for `copy_from`.
export mutation add_page(
  user: User,
  edit db: State,
  edit tx: Tx,
  id: Text,
  address: Address,
  title: Title,
  copy_from: Address? = none,
) {
  // A blank page copies no words, so it builds on nothing.
  claim if succeeds and copy_from is none {
    db.bundle(id)?.changes.get(address) is some(change)
      and change.page?.content == Content { title }
      and change.builds_on.is_empty()
  }

  // A copy has the text that the editor would have shown, and no menu label. Unless visitors can
  // read that text already, it builds on all that an edit of the original would, and nothing else.
  claim if succeeds
      and copy_from is some(from)
      and editor.open(user, old db, tx.now, id, from) returns shown {
    db.bundle(id)?.changes.get(address) is some(change)
      and change.page?.content == Content { title, body: shown.content.body }
      and if (old db).page_at(from, tx.now)?.content.body == shown.content.body {
        change.builds_on.is_empty()
      } else {
        change.adds_ties([], sources.for_copy(shown.builds_on, from, address))
      }
  }

  // A page that the editor wouldn't open can't be copied.
  claim if copy_from is some(from) and editor.open(user, old db, tx.now, id, from) fails _ { fails }

  // No other page changes in any bundle, so nor does the original.
  claim if succeeds {
    copy_from != address
      and db.bundles.differs_only_at(old db.bundles, id)
      and db.bundle(id) is some(after)
      and (old db).bundle(id) is some(before)
      and not before.changes.has(address)
      and every other: Text {
        other == address or identical(after.changes.get(other), before.changes.get(other))
      }
  }

  var saved = access.bundle(db, user, tx.now, id, :write)
  if saved.changes.has(address) {
    fail calls.invalid("This bundle already has a change to {address}.", field: "address")
  }

  schedule = access.schedule(db, user, tx.now)
  if page_without(schedule, id, address) is not none {
    fail calls.invalid(
      "There's already a page at {address}. Edit that one instead.",
      field: "address",
    )
  }

  from = copy_from else {
    saved.set_page(address, Page(Content { title }), base: none, builds_on: [])
    return save_changes(edit db, user, tx, id, saved, :wrote(address))
  }

  original = page_to_edit(saved, from, page_without(schedule, id, from)) catch _ {
    fail calls.invalid("There's no longer a page at {from} to copy.", field: "copy_from")
  }

  // A waiting bundle may have changed just the title or the menu label, which aren't copied.
  body = original.page.content.body
  proof state.same_versions(db, schedule)
  lenders: List<Source> = if schedule.live_content(from)?.body == body {
    []
  } else {
    original.builds_on
  }

  saved.set_page(
    address,
    Page(Content { title, body }, db.own_hosts),
    base: none,
    builds_on: sources.for_copy(lenders, from, address),
    trails: trails.of_copy(lenders, original.trails, from, address),
  )

  save_changes(edit db, user, tx, id, saved, :copied(from, address))
}

// The first save of one of the site's pages is what puts that edit in the bundle.
export mutation save_page(
  user: User,
  edit db: State,
  edit tx: Tx,
  id: Text,
  address: Address,
  content: Edit<Content>,
  origin: Origin = Origin {},
) -> Content {
  // A save is only skipped if those words were there already.
  claim if succeeds and identical(db.bundle(id), (old db).bundle(id)) {
    any had: List<Source> { is_traced(old db, id, address, tx.now, result, had) }
  }

  // Unless nothing is saved, the page builds on the source of the words that the writer was
  // editing, and on all that the editor says it copied, and on nothing else that's new.
  claim if succeeds and not identical(db.bundle(id), (old db).bundle(id)) {
    db.bundle(id)?.changes.get(address) is some(change)
      and (old db).bundle(id) is some(was)
      and change.page?.content == result
      and any start: Original {
        (content.over(start.page.content) succeeds)
          and is_traced(old db, id, address, tx.now, start.page.content, start.builds_on)
          and change.adds_ties(was.builds_on(address), start.builds_on + origin.sources)
      }
  }

  // Typing is never taken to start from a later version than the editor says it does.
  claim if succeeds
      and not identical(db.bundle(id), (old db).bundle(id))
      and origin.earlier_start is some(start) {
    db.bundle(id)?.changes.get(address) is some(change)
      and (change.base is none or change.base?.value == start)
  }

  var saved = access.bundle(db, user, tx.now, id, :write)
  on_site = page_without(access.schedule(db, user, tx.now), id, address)
  current = page_to_edit(saved, address, on_site)
  typed = content.over(current.page.content)
  if typed == current.page.content { return typed }

  unchecked = origin.sources.filter(source => not current.builds_on.has(source))
  if not unchecked.is_empty() and not could_be_real(current.builds_on + unchecked) {
    fail calls.invalid("This page can't build on all that. Discard its change, and edit it again.")
  }

  saved.set_page(
    address,
    Page(typed, db.own_hosts),
    base: origin.base(current.start),
    builds_on: current.builds_on + origin.sources,
    trails: trails.losing(current.trails, origin.untraceable(current.builds_on)),
  )

  save_changes(edit db, user, tx, id, saved, :wrote(address))
  typed
}

// A source's bundle may have been deleted, so the server takes the browser's word for it. But each
// one adds to the work of every request, and a real page seldom has more than one or two.
fn could_be_real(builds_on: [Source]) -> Bool {
  builds_on.size <= 100
    and builds_on.all(it => it.bundle_id.size <= 64 and BundleName.of(it.name) is not none)
    and builds_on.all(it => addresses.is_valid(it.address else return true))
}

export mutation remove_page(user: User, edit db: State, edit tx: Tx, id: Text, address: Address) {
  // A removal copies no words, so it builds on nothing.
  claim if succeeds {
    db.bundle(id)?.changes.get(address) is some(change)
      and change.page is none
      and change.builds_on.is_empty()
  }

  var saved = access.bundle(db, user, tx.now, id, :write)
  if saved.changes.has(address) {
    fail calls.invalid("This bundle already has a change to {address}. Discard that first.")
  }

  on_site = page_without(access.schedule(db, user, tx.now), id, address)
    else fail calls.invalid("There's no page at {address} to remove.")
  saved.set_page(address, none, on_site.page.content, builds_on: [])
  save_changes(edit db, user, tx, id, saved, :removed(address))
}

// Takes a change out of the bundle, so that it leaves that address alone.
export mutation discard(
  user: User,
  edit db: State,
  edit tx: Tx,
  seen: Seen<Revision>,
  address: Address,
) {
  id = seen.value.id
  var saved = access.bundle(db, user, tx.now, id, :write)
  seen.check_unchanged(saved.revision(id))
  if not saved.changes.has(address) { fail calls.invalid("This bundle doesn't change {address}.") }

  saved.changes.retain((other, _) => other != address)
  save_changes(edit db, user, tx, id, saved, :discarded(address))
}

// Says that a change has been checked against `base`, which ends the warning that it overwrites
// that.
export mutation accept_base(
  user: User,
  edit db: State,
  edit tx: Tx,
  id: Text,
  address: Text,
  base: Content?,
) {
  var saved = access.bundle(db, user, tx.now, id, :write)
  edit change =
    saved.changes.get(address) else fail calls.invalid("This bundle doesn't change that page.")
  change.trails = trails.brought_along(change)
  change.base = base.map(it => Frozen.of(it))
  saved.record(:checked(address), user.id, tx.now)
  db.save(id, saved)
}

// A page that a writer can start from, and what any copy of it builds on. `start` is the starting
// version that an edit of it has, which is the page itself unless the bundle has changed it
// already.
pub data Original {
  page: Frozen<Page>,
  start: Content?,
  builds_on: List<Source> = [],
  trails: Trails = Map(),
}

// Whether these are the words that the bundle `id` has scheduled for `address`, and `builds_on`
// names that very change, and then only what that builds on. It's empty if that has gone live.
pub spec fn is_copied_from(
  id: Text,
  found: Bundle?,
  address: Text,
  now: Moment,
  content: Content,
  builds_on: [Source],
) -> Bool {
  saved = found else return false
  change = saved.changes.get(address) else return false
  source = Source { bundle_id: id, change_number: change.number, name: saved.details.name }
  change.page?.content == content
    and saved.stage is :scheduled(at)
    and if at <= now {
      builds_on.is_empty()
    } else {
      builds_on.first() == source and every it in builds_on[1..] { change.builds_on.has(it) }
    }
}

// Whether a writer in the bundle `id` may be given these words to edit, with just these ties.
pub spec fn is_traced(
  db: State,
  id: Text,
  address: Text,
  now: Moment,
  content: Content,
  builds_on: [Source],
) -> Bool {
  if db.bundle(id)?.changes.get(address) is some(own) {
    return own.page?.content == content and own.builds_on == builds_on
  }

  any other: Text {
    is_copied_from(other, db.bundle(other), address, now, content, builds_on)
  }
}

// A bundle's own version of a page comes before the site's.
pub fn page_to_edit(saved: Bundle, address: Text, on_site: Original?) -> Original {
  if saved.changes.get(address) is some(change) {
    page = change.page else fail calls.not_found("This bundle removes {address}.")
    return Original {
      page,
      start: change.base?.value,
      builds_on: change.builds_on,
      trails: change.trails,
    }
  }

  on_site else fail calls.not_found("There's no page at {address} to edit.")
}

// The page that the site would have at this bundle's time, if it weren't for this bundle.
pub fn page_without(schedule: Schedule, id: Text, address: Text) -> Original? {
  claim if result is some(found) {
    any other: Text {
      is_copied_from(
        other,
        schedule.bundles.get(other),
        address,
        schedule.now,
        found.page.content,
        found.builds_on,
      )
    }
  }

  site = schedule.site_at_without(id, schedule.bundle(id).expected_at(schedule.now))
  version = try site.get(address)
  page = try version.page
  prove schedule.bundles.get(version.bundle_id) is some(holder)
    and holder.stage == Stage.scheduled(version.at)
    and holder.changes.get(address)?.page == version.page
  if version.at <= schedule.now { return Original { page, start: page.content } }

  change = schedule.change(version.bundle_id, address)
  live = schedule.live_content(address)
  loans = trails.loans(schedule, version.bundle_id, address, change, live)
  Original {
    page,
    start: page.content,
    builds_on: loans.map(loan => loan.source),
    trails: trails.of_loans(loans),
  }
}

// What was handed to the publisher isn't what's there now, so a ready bundle becomes a draft again.
pub fn save_changes(
  edit db: State,
  user: User,
  tx: Tx,
  id: Text,
  take changed: Bundle,
  happening: Happening,
) {
  claim succeeds == ((old changed).release_time() is none or db.is_sound(tx.now))
  claim db.bundles.differs_only_at(old db.bundles, id) and identical(db.names, old db.names)
  claim db.bundle(id) is some(saved)
    and identical(saved.changes, old changed.changes)
    and saved.release_time() == (old changed).release_time()
    and saved.history.size == old changed.history.size + 1
    and saved.history.last()?.happening == happening

  if changed.stage is :ready { changed.stage = :draft }
  changed.record(happening, user.id, tx.now)
  is_scheduled = changed.stage is :scheduled(_)
  db.save(id, changed)
  if is_scheduled { releases.check_schedule(db, user, tx.now) }
}
