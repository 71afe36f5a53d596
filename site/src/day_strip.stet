// The next four weeks, with a dot for each bundle on the day that it goes live.
import locale
import time
import ../../src/overview { Release }

pub view DayStrip(releases: [Release]) {
  var today = locale.local_date(Clock.now())

  task follow_the_date {
    loop {
      await sleep(10m)
      @today = locale.local_date(Clock.now())
    }
  }

  <ol class="day-strip" aria-label="The next four weeks" tabindex="0">
    for offset in 0..28 {
      day = @today?.plus_days(offset) else continue
      <Day day={day} is_today={offset == 0} names={names_on(day, releases)}/>
    }
  </ol>
}

fn names_on(day: time.Date, releases: [Release]) -> List<Text> {
  that_day = releases.filter(release => locale.local_date(release.at) == day)
  that_day.flat_map(release => release.bundles.map(it => Text(it.summary.details.name)))
}

view Day(day: time.Date, is_today: Bool, names: [Text]) {
  <li
    class.today={is_today}
    class.busy={not names.is_empty()}
    data-tip={if not names.is_empty() { locale.list(names) }}
  >
    <small>
      {locale.date(day, if day.day == 1 or is_today { :short_month } else { :short_weekday })}
    </small>
    <span>"{day.day}"</span>
    <div>
      for i, name in names key i { <i role="img" aria-label={name}></i> }
    </div>
  </li>
}
