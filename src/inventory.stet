// Every page that's live or on its way, with what's planned for it.
import server/backend { Now, User }
import ../share/page_text
import ./access
import ./bundle { ChangeKind }
import ./schedule { Named, Schedule }
import ./state { State }
import ./timeline

// `at` is none if the bundle isn't scheduled.
pub data PlannedChange { bundle: Named, kind: ChangeKind, at: Moment? }

pub data Entry {
  address: Text,
  title: Text,
  is_live: Bool,
  linked_from: List<Text> = [],     // the other live pages that link to it
  plans: List<PlannedChange> = [],  // soonest first
}

export query list(user: User, db: State, now: Now) -> List<Entry> {
  schedule = access.schedule(db, user, now)
  var entries = live_entries(schedule)
  for id, saved in schedule.bundles {
    if saved.is_released(now) { continue }
    for address, change in saved.changes {
      edit entry = entries.get_or_insert(address, Entry { address, title: "", is_live: false })
      if entry.title.is_empty() and change.page is some(page) { entry.title = page.content.title }
      entry.plans.push(PlannedChange {
        bundle: schedule.named(id),
        kind: change.kind(),
        at: saved.release_time(),
      })

      entry.plans.sort_by(plan => (plan.at is none, plan.at else now))
    }
  }

  entries.values()
}

fn live_entries(schedule: Schedule) -> Map<Text, Entry> {
  site = timeline.site_at(schedule.versions(), schedule.now)
  var entries = Map<Text, Entry>()
  for address, version in site {
    page = version.page else continue
    entries[address] = Entry { address, title: page.content.title, is_live: true }
  }

  for from, version in site {
    page = (version.page else continue).under(schedule.own_hosts)
    for to in page_text.linked_pages(page.blocks) {
      if to != from and edit entries.get(to) is some(entry) { entry.linked_from.push(from) }
    }
  }

  entries
}
