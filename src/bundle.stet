// A bundle is a set of changes to the site's pages that go live together.
import ../share/sources
import ../share/sources { Source }
import ./page { Content, Page }
import ./timeline { Version }

// A form shows the message that follows each `where`.
pub type BundleName = Text
  where not it.is_blank() and it.char_count() <= 80, "Name the bundle, in up to 80 characters."

pub type Note = Text where it.char_count() <= 1_000, "Keep the note to 1,000 characters."

// `aiming_for` is the time that the writers have in mind. It doesn't release anything.
pub data Details { name: BundleName, note: Note = "", aiming_for: Moment? = none }

// A bundle stays `scheduled` once it has gone live, so no job has to run on time.
pub type Stage = draft | ready | scheduled(at: Moment)

// Why combining can't end a tie.
pub type Hold =
  | unrecorded  // It's from before the app kept trails.
  | typed_meanwhile
  | line_stayed
  | conflict_settled
  | maybe_reworded
  | copied  // The page began as a copy, so it has no starting version to tell its lines by.

// The lines that a page took from a change that it builds on, and those that were made from them.
pub type Trail = lines(Frozen<List<Text>>) | lost(Hold)
pub type Trails = Map<(Text, Int), Trail>  // by the source's key

pub data Change {
  page: Frozen<Page>?,  // none if the bundle removes it
  base: Frozen<Content>? = none,  // what the writer started from, or has since checked it against
  number: Int = 0,  // tells it from any change to this address that the bundle has discarded
  builds_on: List<Source> = [],
  trails: Trails = Map(),
}

pub type ChangeKind = addition | rewrite | removal

pub fn Change.kind(self) -> ChangeKind {
  if @page is none { :removal } else if @base is none { :addition } else { :rewrite }
}

// Whether it builds on all that it `had` and all that's `added`, and on nothing else.
pub spec fn Change.adds_ties(self, had: [Source], added: [Source]) -> Bool {
  (every it in had { @builds_on.has(it) })
    and (every it in added { sources.mention(@builds_on, it) })
    and every it in @builds_on { had.has(it) or added.has(it) }
}

// How a bundle stands at a given moment.
pub type Status = draft | ready | scheduled | released

pub type Happening =
  | started
  | described
  | wrote(address: Text)
  | removed(address: Text)
  | discarded(address: Text)
  | checked(address: Text)
  | marked_ready
  | took_back
  | scheduled(at: Moment)
  | released
  | canceled
  | brought_up_to_date(address: Text)
  | carried_into(addresses: List<Text>)
  | copied(from: Text, to: Text)

pub data Event { happening: Happening, user_id: Text, at: Moment }

// Stands for a bundle as someone saw it. Every change adds an event, and `number` counts those.
pub data Revision { id: Text, number: Int }

pub data Bundle {
  details: Details,
  author_id: Text,
  stage: Stage = :draft,
  changes: Map<Text, Change> = Map(),  // by address
  history: List<Event> = [],
}

// `base` is the page's starting version. A change keeps its number and all that it builds on,
// however often it's edited.
pub fn Bundle.set_page(
  edit self,
  address: Text,
  page: Page?,
  base: Content?,
  builds_on: [Source],
  trails: Trails = Map(),
) {
  claim identical(self, Bundle { ..old self, changes: @changes })
  claim every other: Text {
    other == address or identical(@changes.get(other), (old @changes).get(other))
  }

  claim @keeps_ties_of(old self)
  claim @changes.get(address) is some(made)
    and made.page?.value == page
    and made.number == ((old @changes).get(address)?.number else @history.size)
    and made.base?.value == base
    and made.adds_ties((old self).builds_on(address), builds_on)
    and made.builds_on.size <= (old self).builds_on(address).size + builds_on.size

  edit change = @changes.get_or_insert(address, Change { page: none, number: @history.size })
  change.page = page.map(it => Frozen.of(it))
  change.base = base.map(it => Frozen.of(it))
  change.builds_on += sources.besides(builds_on, change.builds_on)
  change.trails = trails
}

pub spec fn Bundle.builds_on(self, address: Text) -> List<Source> {
  @changes.get(address)?.builds_on else []
}

// Whether each change that's still there builds on all that it did `before`.
pub spec fn Bundle.keeps_ties_of(self, before: Bundle) -> Bool {
  every address, change in @changes {
    every source in before.builds_on(address) { change.builds_on.has(source) }
  }
}

// The same, apart from the pages that its last event has combined.
pub fn Bundle.only_combining_ends_ties_of(self, before: Bundle) -> Bool {
  @changes.all((address, change) => {
    was = before.changes.get(address) else return true
    @has_just_combined(address) or was.builds_on.all(source => change.builds_on.has(source))
  })
}

fn Bundle.has_just_combined(self, address: Text) -> Bool {
  match (@history.last() else return false).happening {
    :brought_up_to_date(combined) => combined == address
    :carried_into(addresses) => addresses.has(address)
    else => false
  }
}

// A change is numbered by the event that began it, so a later one always has a higher number.
pub fn Bundle.is_well_numbered(self) -> Bool {
  @changes.all((_, change) => change.number < @history.size)
}

// Whether there's a new event since `before`, and each change has its old number or an unused one.
pub fn Bundle.counts_on_from(self, before: Bundle) -> Bool {
  @history.size > before.history.size and @changes.all((address, change) => {
    was = before.changes.get(address) else return change.number >= before.history.size
    change.number == was.number
  })
}

// Whether this number has been given out, and isn't that of the present change to `address`.
pub spec fn Bundle.has_retired(self, address: Text, number: Int) -> Bool {
  number < @history.size and @changes.get(address)?.number != number
}

// Discarding a change retires its number for good, so a tie to it can never hold again.
pub proof fn numbers_are_never_reused(before: Bundle, after: Bundle, address: Text, number: Int) {
  require before.is_well_numbered(), after.counts_on_from(before)
  claim if before.changes.get(address)?.number == number and not after.changes.has(address) {
    after.has_retired(address, number)
  }

  claim if before.has_retired(address, number) { after.has_retired(address, number) }
}

pub fn Bundle.record(edit self, happening: Happening, user_id: Str, at: Moment) {
  @history.push(Event { happening, user_id, at })
}

pub fn Bundle.revision(self, id: Str) -> Revision { Revision { id, number: @history.size } }

pub fn Bundle.release_time(self) -> Moment? {
  if @stage is :scheduled(at) { at } else { none }
}

pub fn Bundle.is_released(self, now: Moment) -> Bool {
  // The rules and the code both call this, so only this claim would notice a mistake in it.
  claim result == (@stage is :scheduled(at) and at <= now)

  @release_time() is some(time) and time <= now
}

pub fn Bundle.status(self, now: Moment) -> Status {
  match @stage {
    :draft => :draft
    :ready => :ready
    :scheduled(_) => if @is_released(now) { :released } else { :scheduled }
  }
}

// The moment that its pages are written and checked for. With no better idea, that's now.
pub fn Bundle.expected_at(self, now: Moment) -> Moment {
  @release_time() else max(now, @details.aiming_for else now)
}

pub spec fn Bundle.changes_at(self, id: Text, at: Moment) -> List<Version> {
  @changes.entry_list()
    .map(it => Version { address: it.key, at, bundle_id: id, page: it.value.page })
}

// The versions that this bundle would add to the site, if it went live at `at`.
pub fn Bundle.versions_if(self, id: Str, at: Moment) -> List<Version> {
  claim identical(result, @changes_at(id, at))
  claim every version in result {
    version.at == at
      and version.bundle_id == id
      and @changes.get(version.address) is some(change)
      and version.page == change.page
  }

  claim every address, change in @changes {
    result.has(Version { address, at, bundle_id: id, page: change.page })
  }

  @changes.map((address, change) => Version { address, at, bundle_id: id, page: change.page })
}

// The versions that it does add, which is none until it's scheduled.
pub fn Bundle.versions(self, id: Str) -> List<Version> {
  claim if @stage is :scheduled(at) {
    identical(result, @versions_if(id, at))
  } else {
    result.is_empty()
  }

  @versions_if(id, @release_time() else return [])
}
