// One bundle in full, to read before deciding on it.
import server/backend { Now, User }
import ./access
import ./access { Action }
import ./account
import ./bundle { ChangeKind, Happening }
import ./forecast { Forecast }
import ./idle
import ./idle { IdleChange }
import ./overwrites
import ./overwrites { Overwrite }
import ./page { Page }
import ./state { State }
import ./summary { Summary }
import ./ties
import ./ties { Tie }

// `before` is what the site has at the bundle's time without it, and `after` what it has with it.
pub data Difference {
  key address: Text,
  kind: ChangeKind,
  before: Page?,
  after: Page?,
  ties: List<Tie>,
}

pub data Activity { who: Text, happening: Happening, at: Moment }

pub data Review {
  summary: Summary,
  expected_at: Moment?,  // none stands for now
  allowed: List<Action>,
  differences: List<Difference>,
  forecast: Forecast?,          // until it's scheduled, after which no link can be broken
  overwrites: List<Overwrite>,  // those that this bundle would make
  idle: List<IdleChange>,       // its own, while it's on the schedule and waiting
  built_on_by: List<Tie>,
  activity: List<Activity>,  // newest first
}

export query of(user: User, db: State, now: Now, id: Text) -> Review {
  saved = access.bundle(db, user, now, id, :read)
  (schedule, at) = (access.schedule(db, user, now), saved.expected_at(now))
  site = schedule.site_at_without(id, at)
  differences = saved.changes.map((address, change) => Difference {
    address,
    kind: change.kind(),
    before: site.get(address)?.page.map(page => page.under(db.own_hosts)),
    after: change.page.map(page => page.under(db.own_hosts)),
    ties: ties.of_page(schedule, id, address, change.builds_on, change.trails),
  })

  Review {
    summary: Summary(db, now, id, saved),
    expected_at: if at == now { none } else { at },
    allowed: Action.all.filter(action => access.refusal(user, now, saved, action) is none),
    differences: differences.sorted_by(it => it.address[..]),
    forecast: if saved.release_time() is none {
      Forecast(schedule, :go_live([id], at))
    } else {
      none
    },
    overwrites: overwrites.involving(schedule, schedule.versions_if(:go_live([id], at)), [id])
      .filter(it => it.later.id == id),
    idle: idle.among(schedule, schedule.versions(), schedule.addresses([id]))
      .filter(it => it.bundle.id == id),
    built_on_by: ties.built_on(schedule, id),
    activity: saved.history.reversed().map(event => Activity {
      who: account.name_of(db, event.user_id),
      happening: event.happening,
      at: event.at,
    }),
  }
}
