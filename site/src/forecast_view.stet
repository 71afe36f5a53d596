// Names the links and ties that would break, and says why.
import ../../share/page_text
import ../../src/forecast { Forecast, Problem }
import ../../src/idle { IdleChange }
import ./labels { BundleLink, when }
import ./tie_views { BrokenTieItem }

pub fn is_clear(forecast: Forecast) -> Bool {
  forecast.problems.is_empty() and forecast.clashes.is_empty() and forecast.broken_ties.is_empty()
}

pub view ForecastView(forecast: Forecast) {
  if is_clear(forecast) {
    <p class="alert success">"No link would break, then or later."</p>
  } else {
    <ul class="problems">
      for i, clash in forecast.clashes key i {
        <li>
          <p><strong>{clash.address}</strong>" would be changed twice at once"</p>
          <small>
            <BundleLink bundle={clash.first}/>
            " and "
            <BundleLink bundle={clash.second}/>
            " need different times."
          </small>
        </li>
      }
      for i, tie in forecast.broken_ties key i { <BrokenTieItem tie={tie}/> }
      for i, problem in forecast.problems key i { <ProblemItem problem={problem}/> }
    </ul>
  }
}

pub view OverwriteWarnings(forecast: Forecast) {
  for i, overwrite in forecast.overwrites key i {
    (verb, lacking) = if overwrite.is_removal {
      ("remove", "checked against")
    } else {
      ("replace", "written from")
    }
    <div class="alert warning overwrite">
      <p>
        <BundleLink bundle={overwrite.later}/>
        " would {verb} the version of {overwrite.address} from "
        <BundleLink bundle={overwrite.earlier}/>", and wasn't {lacking} it."
      </p>
    </div>
  }
}

pub view IdleWarnings(changes: [IdleChange]) {
  for change in changes key "{change.bundle.id} {change.address}" {
    reason = if change.is_removal {
      "there would be no page to remove"
    } else {
      "the page would already be just like that"
    }
    <div class="alert warning idle">
      <p>
        <BundleLink bundle={change.bundle}/>" would do nothing at {change.address}, since {reason}."
      </p>
    </div>
  }
}

pub const address_advice = "Give the page's address, as in /shop or /shop#faq."

pub view ProblemItem(problem: Problem) {
  <li>
    <p><strong>{problem.from}</strong>" links to "<strong>{page_text.shown(problem.to)}</strong></p>
    <small>
      match problem.cause {
        :removed_by(other) => { <BundleLink bundle={other}/>" removes that page." }
        :comes_later(other, at) => {
          "That page doesn't come until {when(at)}, in "<BundleLink bundle={other}/>"."
        }
        :not_scheduled(other) => {
          "That page needs "<BundleLink bundle={other}/>" on the schedule."
        }
        :unwritten => "Nobody has written that page."
        :no_address => "{address_advice}"
      }
      " The link is from "<BundleLink bundle={problem.source}/>
      if problem.since is some(at) { ", and breaks on {when(at)}." } else { "." }
    </small>
  </li>
}
