// What the saved bundles mean, in the terms that claims use. None of this runs, so code still has
// to ask access.stet for a bundle.
part of state

import server/private_rows { Private }
import ./bundle { Bundle }
import ./forecast
import ./page { Page }
import ./schedule { Schedule, versions_of }
import ./ties
import ./timeline
import ./timeline { Version }

pub spec fn State.bundle(self, id: Text) -> Bundle? {
  @bundles.row(id).map(row => copy inside(row))
}

// Whether `bundles` is all the saved ones, in their order.
pub spec fn State.has_just(self, bundles: Map<Text, Bundle>) -> Bool {
  (rows, listed) = (@bundles.entries(), bundles.entry_list())
  rows.size == listed.size
    and (every i in 0..rows.size {
      listed[i].key == rows[i].0 and identical(listed[i].value, inside(rows[i].1))
    })
    and every id: Text { identical(bundles.get(id), @bundle(id)) }
}

// No link is broken from `now` on, no two bundles clash, and every tie holds.
pub spec fn State.is_sound(self, now: Moment) -> Bool {
  opaque
  every seen: Schedule {
    if @has_just(seen.bundles) and identical(seen.own_hosts, @own_hosts) and seen.now == now {
      forecast.is_harmless(seen, :no_move)
    }
  }
}

// The store's rule and the mutations gather the bundles by different code, to the same effect.
pub proof fn any_reading_will_do(state: State, seen: Schedule) {
  require state.has_just(seen.bundles), identical(seen.own_hosts, state.own_hosts)
  claim state.is_sound(seen.now) == forecast.is_harmless(seen, :no_move)

  prove every other: Schedule {
    if state.has_just(other.bundles)
        and identical(other.own_hosts, seen.own_hosts)
        and other.now == seen.now {
      forecast.is_harmless(other, :no_move) == forecast.is_harmless(seen, :no_move)
    }
  } by {
    ties.same_once_moved(seen, other, :no_move)
  }
}

// The changes of all the scheduled bundles, past and future.
pub spec fn State.versions(self) -> List<Version> { versions_in(@bundles.entries()) }

pub spec fn versions_in(rows: [(Text, Private<Bundle>)]) -> List<Version> {
  rows.flat_map(((id, row)) => versions_of(id, inside(row), :no_move))
}

pub proof fn same_versions(state: State, seen: Schedule) {
  require state.has_just(seen.bundles)
  claim identical(seen.planned(:no_move), state.versions())

  flat_map_same(
    seen.bundles.entry_list(),
    it => versions_of(it.key, it.value, :no_move),
    state.bundles.entries(),
    ((id, row)) => versions_of(id, inside(row), :no_move),
  )
}

// The page that the site has at a moment. The next two lemmas say which that is.
pub spec fn State.page_at(self, address: Text, moment: Moment) -> Frozen<Page>? {
  timeline.showing(@versions(), address, moment)?.page
}

pub proof fn none_before_its_time(state: State, address: Text, moment: Moment) {
  require state.page_at(address, moment) is not none
  claim any id: Text {
    state.bundle(id) is some(saved)
      and saved.stage is :scheduled(at)
      and at <= moment
      and saved.changes.get(address)?.page == state.page_at(address, moment)
  }
}

// Each of a bundle's pages and removals counts from its time, until another bundle replaces it.
pub proof fn whole_from_its_time(state: State, id: Text, address: Text, moment: Moment) {
  require changed_at(state, id, address) is some(at) and at <= moment and every other: Text {
    other == id or not (changed_at(state, other, address) is some(time) and at <= time <= moment)
  }

  claim state.page_at(address, moment) == state.bundle(id)?.changes.get(address)?.page

  if state.bundle(id) is some(saved) and saved.stage is :scheduled(time) {
    own = Version { address, at: time, bundle_id: id, page: saved.changes.get(address)?.page }
    prove saved.changes_at(id, time).has(own)
    prove state.versions().has(own)
    prove every version in state.versions() {
      changed_at(state, version.bundle_id, version.address) == version.at
        and state.bundle(version.bundle_id)?.changes.get(version.address)?.page == version.page
    }
  }
}

spec fn changed_at(state: State, id: Text, address: Text) -> Moment? {
  saved = try state.bundle(id)
  if saved.stage is :scheduled(at) and saved.changes.has(address) { at } else { none }
}
