// A coffee roaster's site, with launches waiting, for an admin to try the app on.
import calls
import server/backend { Now, Tx, User }
import ./access
import ./bundle { Bundle, Details, Stage }
import ./page { Content, Page }
import ./roles
import ./roles { Role }
import ./sample_pages as pages
import ./schedule { Schedule }
import ./state { State }

export query is_offered(user: User, db: State) -> Bool {
  user.role >= Role.admin.rank() and db.bundles.size() == 0
}

export mutation load(user: User, edit db: State, edit tx: Tx) {
  roles.check_at_least(user.role, :admin)
  if db.bundles.size() > 0 {
    fail calls.invalid("The sample can only be loaded while there are no bundles.")
  }

  for sample in samples(tx.now) {
    invariant every id: Text {
      if db.bundle(id) is some(added) {
        added.is_well_numbered() and not (added.stage is :scheduled(at) and at < tx.now)
      }
    }

    id = tx.new_id()
    db.add(id, sample.as_bundle(id, user, access.schedule(db, user, tx.now)))
  }
}

// A page that's none is removed.
data Sample { details: Details, stage: Stage, pages: List<(Text, Content?)> }

fn samples(now: Now) -> List<Sample> {
  claim every sample in result { not (sample.stage is :scheduled(at) and at < now) }

  [
    opening(now),
    spring_blend(now),
    coffee_club(now),
    end_of_winter(now),
    gift_cards(now),
    brewing_classes(now),
  ]
}

fn Sample.as_bundle(self, id: Text, user: User, schedule: Schedule) -> Bundle {
  claim result.stage == @stage and result.is_well_numbered()

  var added = Bundle { details: @details, author_id: user.id, stage: @stage }
  site = schedule.site_at_without(id, added.expected_at(schedule.now))
  for (address, content) in @pages {
    invariant added.history.is_empty() and every _, change in added.changes { change.number == 0 }

    added.set_page(
      address,
      content.map(it => Page(it)),
      base: site.get(address)?.page?.content,
      builds_on: [],
    )
  }

  added.record(:started, user.id, schedule.now)
  added
}

fn in_days(now: Now, days: Int) -> Moment { now.round_down(24h) + 24h * days + 9h }

fn opening(now: Now) -> Sample {
  Sample {
    details: Details { name: "Open the site", note: "The first four pages." },
    stage: :scheduled(now),
    pages: [
      ("/", pages.winter_home),
      ("/coffee", pages.winter_range),
      ("/coffee/winter-roast", pages.winter_roast),
      ("/visit", pages.visit),
    ],
  }
}

fn spring_blend(now: Now) -> Sample {
  Sample {
    details: Details { name: "Spring blend", note: "Under wraps until the newsletter goes out." },
    stage: :scheduled(in_days(now, 3)),
    pages: [("/", pages.spring_home), ("/coffee/first-light", pages.first_light)],
  }
}

fn coffee_club(now: Now) -> Sample {
  Sample {
    details: Details {
      name: "Coffee club",
      note: "The first box is the spring blend, so that has to be out first.",
    },
    stage: :scheduled(in_days(now, 9)),
    pages: [("/club", pages.club), ("/club/questions", pages.club_questions)],
  }
}

fn end_of_winter(now: Now) -> Sample {
  Sample {
    details: Details {
      name: "Retire the winter roast",
      note: "The last sacks should be gone by then.",
    },
    stage: :scheduled(in_days(now, 17)),
    pages: [("/coffee", pages.spring_range), ("/coffee/winter-roast", none)],
  }
}

fn gift_cards(now: Now) -> Sample {
  Sample {
    details: Details {
      name: "Gift cards",
      note: "Sales would like these out as soon as we can.",
      aiming_for: in_days(now, 6),
    },
    stage: :ready,
    pages: [("/gifts", pages.gifts), ("/visit", pages.visit_with_gifts)],
  }
}

fn brewing_classes(now: Now) -> Sample {
  Sample {
    details: Details {
      name: "Brewing classes",
      note: "This still needs a page for booking.",
      aiming_for: in_days(now, 12),
    },
    stage: :draft,
    pages: [("/classes", pages.classes)],
  }
}
