// Works out how the scheduled pages at some addresses would be brought up to date, earliest first.
import ./bundle { Change }
import ./combining
import ./combining { Incoming }
import ./merge { Obstacle, Piece }
import ./page { Content, Page }
import ./schedule { Named, Schedule }
import ./stamps { Stamper }
import ./ties
import ./ties { Tie }
import ./timeline { Version }

pub data Carried { id: Text, address: Text, change: Change }

// A page that's behind, but stays as it is. `conflict` is the first of `conflict_count`.
pub data LeftPage {
  bundle: Named,
  address: Text,
  obstacle: Obstacle,
  conflict: Piece?,
  conflict_count: Int,
}

pub data Plan { carried: List<Carried> = [], left: List<LeftPage> = [] }

// Plans for the addresses that the `chosen` bundles change, supposing that those in `ids` go live
// at `at`, or are canceled if that's none.
pub fn Plan.new(schedule: Schedule, chosen: [Text], ids: [Text], at: Moment?) -> Plan {
  addresses = Set.of(chosen.flat_map(id => schedule.bundles.get(id)?.changes.keys() else []))
  moved = schedule.moved(ids, at)
  versions = moved.versions().filter(it => addresses.has(it.address)).sorted_by(it => it.at)
  var plan = Plan {}, last = Map<Text, (Moment, Incoming)>(), live = Map<Text, Content?>()
  for Version { address, at: time, bundle_id: id, page: _ } in versions {
    var change = copy schedule.change(id, address)

    // A bundle that this very move releases isn't live yet.
    if not schedule.bundle(id).is_released(schedule.now)
        and last.get(address) is some((sooner, earlier))
        and sooner < time
        and combining.behind(moved, id, address, change, earlier, live.get(address) else none)
          is some(page) {
      {
        change = page.combined([])
        plan.carried.push(Carried { id, address, change })
      } catch obstacle {
        conflicts = page.conflicts()
        plan.left.push(LeftPage {
          bundle: schedule.named(id),
          address,
          obstacle,
          conflict: conflicts.first(),
          conflict_count: conflicts.size,
        })
      }
    }

    if time <= schedule.now { live[address] = change.page?.content }
    last[address] = (time, Incoming { bundle_id: id, change })
  }

  plan
}

// The schedule with the carried pages in it, and its times as they were.
pub fn Plan.applied_to(self, take schedule: Schedule) -> Schedule {
  for page in @carried {
    schedule.bundles[page.id].changes[page.address] = page.change
  }

  schedule
}

// Stands for all that would be saved.
pub fn Plan.stamp(self) -> Text {
  var stamper = Stamper()
  for page in @carried {
    stamper.add(page.id)
    stamper.add(page.address)
    stamper.add_change(page.change)
  }

  stamper.stamp()
}

pub data CarriedPage { bundle: Named, address: Text, before: Page?, after: Page?, ties: List<Tie> }

// What a dialog shows of a plan.
pub data Outline { stamp: Text, carried: List<CarriedPage>, left: List<LeftPage> }

pub fn Plan.outline(self, schedule: Schedule, ids: [Text], at: Moment?) -> Outline {
  moved = schedule.moved(ids, at)
  carried = @carried.map(it => CarriedPage {
    bundle: schedule.named(it.id),
    address: it.address,
    before: schedule.change(it.id, it.address).page.map(page => page.under(schedule.own_hosts)),
    after: it.change.page.map(page => page.under(schedule.own_hosts)),
    ties: ties.of_page(moved, it.id, it.address, it.change.builds_on, it.change.trails),
  })

  Outline { stamp: @stamp(), carried, left: @left }
}
