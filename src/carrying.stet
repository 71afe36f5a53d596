// Works out how the scheduled pages at some addresses would be brought up to date, earliest first.
import ./bundle { Bundle, Change }
import ./combining
import ./combining { Incoming }
import ./merge { Obstacle, Piece }
import ./move { Move, time_if }
import ./page { Content, Page }
import ./schedule { Named, Schedule }
import ./stamps { Stamper }
import ./ties
import ./ties { Tie }
import ./timeline { Version }

// All of a bundle's changes, once those at `addresses` have been brought up to date.
pub data Carried { changes: Map<Text, Change>, addresses: List<Text> = [] }

// A page that's behind, but stays as it is. `conflict` is the first of `conflict_count`.
pub data LeftPage {
  bundle: Named,
  address: Text,
  obstacle: Obstacle,
  conflict: Piece?,
  conflict_count: Int,
}

fn LeftPage.new(bundle: Named, address: Text, obstacle: Obstacle, conflicts: [Piece]) -> LeftPage {
  LeftPage {
    bundle,
    address,
    obstacle,
    conflict: conflicts.first(),
    conflict_count: conflicts.size,
  }
}

// `carried` goes by the bundle's id.
pub data Plan { carried: Map<Text, Carried> = Map(), left: List<LeftPage> = [] }

// Plans for the addresses that the move's chosen bundles change, supposing that it's made.
pub fn Plan.new(schedule: Schedule, move: Move) -> Plan {
  // A bundle that's off the schedule or already live is never touched.
  claim result.fits(schedule, move)

  addresses = schedule.addresses(move.chosen_ids())
  moved = schedule.moved(move)
  versions = schedule.versions_if(move).filter(it => addresses.has(it.address))
  var plan = Plan {}, last = Map<Text, (Moment, Incoming)>(), live = Map<Text, Content?>()
  for Version { address, at: time, bundle_id: id, page: _ } in versions.sorted_by(it => it.at) {
    invariant plan.fits(schedule, move)

    saved = schedule.bundle(id)
    var change = copy schedule.change(id, address)
    prove time_if(id, saved, move) is not none

    // A bundle that this very move releases isn't live yet.
    if not saved.is_released(schedule.now)
        and last.get(address) is some((sooner, earlier))
        and sooner < time
        and combining.behind(moved, id, address, change, earlier, live.get(address) else none)
          is some(page) {
      {
        change = page.combined([])
        edit carried = plan.carried.get_or_insert(id, Carried { changes: saved.changes })
        carried.changes[address] = change
        carried.addresses.push(address)
      } catch obstacle {
        plan.left.push(LeftPage(schedule.named(id), address, obstacle, page.conflicts()))
      }
    }

    if time <= schedule.now { live[address] = change.page?.content }
    last[address] = (time, Incoming { bundle_id: id, change })
  }

  plan
}

pub spec fn Plan.fits(self, schedule: Schedule, move: Move) -> Bool {
  every id: Text {
    if @carried.get(id) is some(carried) {
      schedule.bundles.get(id) is some(saved)
        and not saved.is_released(schedule.now)
        and time_if(id, saved, move) is not none
        and carried.fits(saved)
    }
  }
}

// Whether it has that bundle's changes, of which only those at its `addresses` may differ.
pub spec fn Carried.fits(self, saved: Bundle) -> Bool {
  every address: Text {
    (after, before) = (@changes.get(address), saved.changes.get(address))
    after?.number == before?.number and (@addresses.has(address) or identical(after, before))
  }
}

// What a bundle is once its pages have been carried, apart from its history.
pub spec fn Plan.applied_to_bundle(self, id: Text, found: Bundle?) -> Bundle? {
  saved = try found
  if @carried.get(id) is some(carried) {
    Bundle { ..saved, changes: carried.changes }
  } else {
    saved
  }
}

// The schedule with the carried pages in it, and its times as they were.
pub fn Plan.applied_to(self, take schedule: Schedule) -> Schedule {
  claim result.now == old schedule.now and identical(result.own_hosts, old schedule.own_hosts)
  claim result.bundles.keys() == (old schedule).bundles.keys()
  claim every id: Text {
    identical(result.bundles.get(id), @applied_to_bundle(id, (old schedule).bundles.get(id)))
  }

  for id, edit saved in schedule.bundles {
    if @carried.get(id) is some(carried) { saved.changes = carried.changes }
  }

  schedule
}

// Each carried page, as its bundle's id, its address and its new change.
fn Plan.pages(self) -> List<(Text, Text, Change)> {
  var pages = List<(Text, Text, Change)>()
  for id, carried in @carried {
    for address in carried.addresses { pages.push((id, address, carried.changes[address])) }
  }

  pages
}

// Stands for all that would be saved.
pub fn Plan.stamp(self) -> Text {
  var stamper = Stamper()
  for (id, address, change) in @pages() {
    stamper.add(id)
    stamper.add(address)
    stamper.add_change(change)
  }

  stamper.stamp()
}

pub data CarriedPage { bundle: Named, address: Text, before: Page?, after: Page?, ties: List<Tie> }

// What a dialog shows of a plan.
pub data Outline { stamp: Text, carried: List<CarriedPage>, left: List<LeftPage> }

pub fn Plan.outline(self, schedule: Schedule, move: Move) -> Outline {
  claim result.stamp == @stamp()

  moved = schedule.moved(move)
  carried = @pages().map(((id, address, change)) => CarriedPage {
    bundle: schedule.named(id),
    address,
    before: schedule.change(id, address).page.map(page => page.under(schedule.own_hosts)),
    after: change.page.map(page => page.under(schedule.own_hosts)),
    ties: ties.of_page(moved, id, address, change.builds_on, change.trails),
  })

  Outline { stamp: @stamp(), carried, left: @left }
}
