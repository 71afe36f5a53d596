// The site at any moment, for the team.
import server/backend { Now, User }
import ./access
import ./forecast
import ./forecast { Problem }
import ./link_check
import ./schedule { Named, Schedule }
import ./state
import ./state { State }
import ./timeline
import ./timeline { Site, Version }
import ./website
import ./website { Screen }

// A moment at which the site will change, and the names of the bundles that change it.
pub data Stop { key at: Moment, names: List<Text> }

pub data ListedPage { key address: Text, source: Named }

pub data Preview {
  screen: Screen,
  pages: List<ListedPage>,
  problems: List<Problem>,
  stops: List<Stop>,
  unscheduled: List<Named>,
}

// With no `at`, it's the site now. `drafts` has the ids of any unscheduled bundles to try out.
export query get(
  user: User,
  db: State,
  now: Now,
  address: Text,
  at: Moment?,
  drafts: List<Text>,
) -> Preview {
  // It's what visitors will be sent then, if the schedule stays as it is.
  claim succeeds
    and if drafts.is_empty() {
      result.screen.shows(address, db.own_hosts, it => db.page_at(it, at else now))
    }

  (schedule, moment) = (access.schedule(db, user, now), at else now)
  versions = with_drafts(schedule, drafts, moment)
  proof state.same_versions(db, schedule)
  site = timeline.site_at(versions, moment)
  problems = forecast.explain(
    schedule,
    versions,
    link_check.broken_at(timeline.read_from(versions, db.own_hosts, moment), moment),
  )
  unscheduled = schedule.bundles.filter((_, saved) => saved.release_time() is none)
  Preview {
    screen: website.screen(site, db.own_hosts, address),
    pages: listed_pages(schedule, site),
    // Only this one moment has been checked, so a link may have broken earlier.
    problems: problems.map(problem => Problem { ..problem, since: none }),
    stops: stops(schedule),
    unscheduled: unscheduled.keys().map(id => schedule.named(id)),
  }
}

// Each draft goes in at the time that it aims for, or at `moment` if that's sooner.
fn with_drafts(schedule: Schedule, drafts: [Text], moment: Moment) -> List<Version> {
  claim if drafts.is_empty() { identical(result, schedule.planned(:no_move)) }

  var versions = schedule.versions()
  for id, saved in schedule.bundles {
    if drafts.has(id) and saved.release_time() is none {
      versions.append(saved.versions_if(id, min(moment, saved.expected_at(schedule.now))))
    }
  }

  versions
}

fn listed_pages(schedule: Schedule, site: Site) -> List<ListedPage> {
  shown = site.values().filter(version => version.page is not none).sorted_by(it => it.address[..])
  shown.map(version => ListedPage {
    address: version.address,
    source: schedule.named(version.bundle_id),
  })
}

fn stops(schedule: Schedule) -> List<Stop> {
  schedule.coming_times().map(at => Stop {
    at,
    names: schedule.going_live(at).map((_, saved) => Text(saved.details.name)),
  })
}
