// What the page editor shows.
import server/backend { Now, User }
import ../share/addresses { Address }
import ../share/sources { Source }
import ./access
import ./changes
import ./page { Content }
import ./state { State }
import ./ties
import ./ties { Tie }
import ./timeline

// `start` is the page's starting version. `refusal` says why this user can't save, if they can't.
pub data OpenPage {
  bundle_name: Text,
  content: Content,
  start: Content?,
  builds_on: List<Source>,
  ties: List<Tie>,
  refusal: Text?,
  own_hosts: List<Text>,
}

export query open(user: User, db: State, now: Now, id: Text, address: Address) -> OpenPage {
  // The editor is never given a waiting bundle's words without being told whose they are.
  claim if succeeds {
    changes.is_traced(db, id, address, now, result.content, result.builds_on)
  }

  saved = access.bundle(db, user, now, id, :read)
  schedule = access.schedule(db, user, now)
  original = changes.page_to_edit(saved, address, changes.page_without(schedule, id, address))
  OpenPage {
    bundle_name: saved.details.name,
    content: original.page.content,
    start: original.start,
    builds_on: original.builds_on,
    ties: ties.of_page(schedule, id, address, original.builds_on, original.trails),
    own_hosts: db.own_hosts,
    refusal: access.refusal(user, now, saved, :write).map(reason => Text(reason)),
  }
}

// A page that a writer might link to. If it won't be there at this bundle's time, `needs` is the
// name of the bundle that has it.
pub data Target { key address: Text, title: Text, needs: Text? = none }

export query targets(user: User, db: State, now: Now, id: Text) -> List<Target> {
  // No other bundle can make up for a page that this one removes.
  claim if succeeds {
    every target in result {
      if db.bundle(id)?.changes.get(target.address) is some(change) { change.page is not none }
    }
  }

  saved = access.bundle(db, user, now, id, :read)
  (schedule, at) = (access.schedule(db, user, now), saved.expected_at(now))
  var found = Map<Text, Target>()
  for address, version in timeline.site_at(schedule.versions_if(:go_live([id], at)), at) {
    if version.page is some(page) {
      found[address] = Target { address, title: page.content.title }
    }
  }

  for _, other in schedule.bundles {
    if other.is_released(at) { continue }
    for address, change in other.changes {
      if change.page is some(page) and not found.has(address) {
        found[address] = Target { address, title: page.content.title, needs: other.details.name }
      }
    }
  }

  kept = found.values().filter(it => saved.changes.get(it.address)?.kind() != some(:removal))
  kept.sorted_by(target => target.address[..])
}
