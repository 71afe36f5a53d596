// The schedule played forward, and the bundles that aren't on it yet.
import server/backend { Now, User }
import ../share/page_text
import ./access
import ./bundle { Bundle }
import ./forecast { Forecast }
import ./schedule { Named, Schedule }
import ./state { State }
import ./summary { Summary }
import ./timeline
import ./timeline { Site, Version }

// `needs` is the other bundles that bring pages which this one links to.
pub data Coming { summary: Summary, needs: List<Named> }

// The bundles that share one moment, and how many pages the site has once they're in.
pub data Release { key at: Moment, bundles: List<Coming>, page_count: Int }

// `broken_links` counts those that would break if it went live at the time that it aims for.
pub data Unscheduled { summary: Summary, broken_links: Int }

pub data Overview { page_count: Int, releases: List<Release>, unscheduled: List<Unscheduled> }

export query get(user: User, db: State, now: Now) -> Overview {
  schedule = access.schedule(db, user, now)
  versions = schedule.versions()
  live_site = timeline.site_at(versions, now)
  Overview {
    page_count: page_count(live_site),
    releases: schedule.coming_times().map(at => release(db, schedule, versions, live_site, at)),
    unscheduled: unscheduled(db, schedule),
  }
}

fn page_count(site: Site) -> Int { site.count((_, version) => version.page is not none) }

fn release(
  db: State,
  schedule: Schedule,
  versions: [Version],
  live_site: Site,
  at: Moment,
) -> Release {
  site = timeline.site_at(versions, at)
  removals = versions.filter(version => version.page is none and schedule.now < version.at <= at)
  removed_meanwhile = Set.of(removals.map(version => version.address))

  var bundles = List<Coming>()
  for id, saved in schedule.going_live(at) {
    awaited = links_from(saved, schedule.own_hosts).filter(address => {
      removed_meanwhile.has(address) or not timeline.has_page(live_site, address)
    })

    suppliers = Set.of(awaited.filter_map(address => site.get(address)?.bundle_id)).keys()
    needs = suppliers.filter(other => other != id).map(other => schedule.named(other))
    bundles.push(Coming { summary: Summary(db, schedule.now, id, saved), needs })
  }

  Release { at, bundles, page_count: page_count(site) }
}

fn links_from(saved: Bundle, own_hosts: [Text]) -> List<Text> {
  pages = saved.changes.values().filter_map(change => change.page)
  pages.flat_map(page => page_text.linked_pages(page.under(own_hosts).blocks).keys())
}

fn unscheduled(db: State, schedule: Schedule) -> List<Unscheduled> {
  var found = List<Unscheduled>()
  for id, saved in schedule.bundles {
    if saved.release_time() is not none { continue }
    problems = Forecast(schedule, :go_live([id], saved.expected_at(schedule.now))).problems
    found.push(Unscheduled {
      summary: Summary(db, schedule.now, id, saved),
      broken_links: problems.size,
    })
  }

  found
}
