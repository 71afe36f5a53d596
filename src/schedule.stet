// All the team's bundles, and what the site would be if some of them had other times.
import ../share/sources
import ../share/sources { Source }
import ./bundle { Bundle, Change }
import ./move { Move, time_if }
import ./page { Content }
import ./timeline
import ./timeline { Site, Version }

pub data Schedule {
  bundles: Map<Text, Bundle>,  // by id, oldest first
  own_hosts: List<Text>,
  now: Moment,
}

// Enough for a screen to link to a bundle.
pub data Named { key id: Text, name: Text }

pub fn Schedule.bundle(self, id: Text) -> read Bundle {
  @bundles.get(id) else panic("the id came from this schedule")
}

pub fn Schedule.change(self, id: Text, address: Text) -> read Change {
  @bundle(id).changes.get(address) else panic("the version came from this bundle")
}

pub fn Schedule.named(self, id: Text) -> Named { Named { id, name: @bundle(id).details.name } }

// What a page builds on if it takes words from this change of the bundle `id`.
pub fn Schedule.source(self, id: Text, change: Change) -> Source {
  Source { bundle_id: id, change_number: change.number, name: @bundle(id).details.name }
}

// What the change to `address` builds on that hasn't gone live.
pub fn Schedule.still_waiting(self, change: Change, address: Text) -> List<Source> {
  sources.once_each(change.builds_on).filter(it => not @has_gone_live(it, address))
}

fn Schedule.has_gone_live(self, source: Source, address: Text) -> Bool {
  saved = @bundles.get(source.bundle_id) else return false
  saved.is_released(@now)
    and saved.changes.get(source.address_for(address))?.number == source.change_number
}

// The addresses that these bundles change.
pub fn Schedule.addresses(self, ids: [Text]) -> Set<Text> {
  Set.of(ids.flat_map(id => @bundles.get(id)?.changes.keys() else []))
}

// The moments after now that have a release, in order.
pub fn Schedule.coming_times(self) -> List<Moment> {
  times = @bundles.map((_, saved) => saved.release_time()).filter_map(time => time)
  Set.of(times.filter(at => at > @now)).keys().sorted()
}

pub fn Schedule.going_live(self, at: Moment) -> Map<Text, Bundle> {
  @bundles.filter((_, saved) => saved.release_time() == at)
}

pub fn Schedule.versions(self) -> List<Version> { @versions_if(:no_move) }

// The versions if that move were made.
pub fn Schedule.versions_if(self, move: Move) -> List<Version> {
  claim identical(result, @planned(move))

  var versions = List<Version>()
  for id, saved in @bundles {
    if move.time_of(id, saved) is some(at) { versions.append(saved.versions_if(id, at)) }
  }

  versions
}

// The schedule if that move were made.
pub fn Schedule.moved(self, move: Move) -> Schedule {
  var after = copy self
  for id in move.moved_ids() {
    edit saved = after.bundles.get(id) else continue
    saved.stage = if move is :go_live(_, at) { :scheduled(at) } else { :draft }
  }

  after
}

// What claims say in place of `versions_if`.
pub spec fn Schedule.planned(self, move: Move) -> List<Version> {
  @bundles.entry_list().flat_map(it => versions_of(it.key, it.value, move))
}

pub spec fn versions_of(id: Text, saved: Bundle, move: Move) -> List<Version> {
  if time_if(id, saved, move) is some(time) { saved.changes_at(id, time) } else { [] }
}

// Whether this has the same bundles and pages as `before`, once that move has been made.
pub spec fn Schedule.is_moved(self, before: Schedule, move: Move) -> Bool {
  every id: Text { is_moved(id, @bundles.get(id), before.bundles.get(id), move) }
}

pub spec fn is_moved(id: Text, after: Bundle?, before: Bundle?, move: Move) -> Bool {
  was = before else return after is none
  after is some(saved)
    and identical(saved.changes, was.changes)
    and saved.release_time() == time_if(id, was, move)
}

// What visitors have at `address` now.
pub fn Schedule.live_content(self, address: Text) -> Content? {
  timeline.site_at(@versions(), @now).get(address)?.page?.content
}

// The site at `at` without the bundle `id`, which is what that bundle's pages are written from. It
// has the other bundles that go live at that very moment, since this one may link to their pages.
// So it isn't always what a change would replace, which `timeline.last_before` finds.
pub fn Schedule.site_at_without(self, id: Text, at: Moment) -> Site {
  timeline.site_at(@versions_if(:cancel([id])), at)
}
