// Where a publisher changes a bundle's time. It plays the schedule forward as they choose, so they
// know the answer before they press the button.
import calls
import calls { Seen }
import locale
import text_search
import widgets/combobox
import widgets/combobox { Option }
import widgets/dialog
import ../../src/bundle { Revision }
import ../../src/bundles
import ../../src/forecast { Forecast }
import ../../src/releases
import ../../src/releases { Timing }
import ../../src/summary { Summary }
import ../../src/ties { Tie }
import ./carry_views { CarryOutline, has_work }
import ./forecast_view { ForecastView, IdleWarnings, OverwriteWarnings, is_clear }
import ./layout { Field }

pub table Intent | title: Str                              | button: Str {
  schedule       | "When should it go live?"               | "Set this time"
  release        | "Release it now? That can't be undone." | "Go live"
  cancel         | "Take it off the schedule?"             | "Take it off"
}

pub data Decision { timing: Timing, others: List<Revision>, carry: Seen<Text?> }

pub view ReleaseDialog(bundle: Summary, intent: Intent, on.decide: Decision, on.close) {
  var at = if bundle.release_time is none { bundle.details.aiming_for } else { bundle.release_time }
  var others = List<Summary>()
  var is_carrying = true
  var carry: Seen<Text?>? = none
  live timing: Timing? = match intent {
    :schedule => @at.map(moment => Timing.at(moment))
    :release => Timing.now
    :cancel => Timing.canceled
  }

  live ids = [bundle.id] + @others.map(other => other.id)
  live forecast = Server.releases.foresee(@ids, @timing else :now, is_carrying: @is_carrying)
  live shown = calls.keep_previous(@forecast)

  // A forecast with carrying off doesn't say what there'd be to carry, so the switch then stays.
  live offers_switch =
    @shown.value is some(it) and (it.carry.map(outline => has_work(outline)) else true)

  <dialog.Dialog class="release-dialog" aria-label={intent.title} on.close={on.close()}>
    <hgroup><h2>{intent.title}</h2><p>{bundle.details.name}</p></hgroup>
    <form
      on.submit={await on.decide(Decision {
        timing: @timing else return,
        others: @others.map(it => it.revision),
        carry: @carry else return,
      })}
    >
      if intent is :schedule {
        <Field
          label="Release time"
          hint="In your time zone, {locale.zone_name() else "UTC"}."
          type="datetime-local"
          value={edit @at}
          required
        />
      }
      <CompanionPicker bundle={bundle} intent={intent} chosen={edit @others}/>
      if @timing is not none and @offers_switch {
        <div>
          <label>
            <input type="checkbox" role="switch" checked={edit @is_carrying}/>
            "Carry changes forward"
          </label>
          <small class="hint">"Brings the scheduled pages at these addresses up to date."</small>
        </div>
      }
      <div class="stack" role="status">
        if @timing is not none and @shown.value is some(outlook) {
          <ForecastView forecast={outlook}/>
          if intent is :cancel { <CompanionAdvice ties={outlook.broken_ties}/> }
          <OverwriteWarnings forecast={outlook}/>
          <IdleWarnings changes={outlook.idle}/>
          if outlook.carry is some(outline) { <CarryOutline outline={outline}/> }
        }
      </div>
      <footer>
        <button type="button" autofocus={intent is not :schedule} on.click={on.close()}>
          "Close"
        </button>
        if @timing is not none and @forecast is some(outlook) {
          <DecideButton
            key="{@ids.join(" ")} {@at.map(it => it.ms()) else 0} {@is_carrying}"
            label={intent.button}
            forecast={outlook}
            on.press={@carry = value}
          />
        } else {
          <button class="primary" disabled>{intent.button}</button>
        }
      </footer>
    </form>
  </dialog.Dialog>
}

// This starts over with each choice that the publisher makes, so only someone else's change to the
// carried pages stops their press.
view DecideButton(label: Str, forecast: Forecast, on.press: Seen<Text?>) {
  live decision = calls.deciding_on(forecast.carry.map(it => it.stamp))

  <button class="primary" disabled={not is_clear(forecast)} on.click={on.press(@decision.seen)}>
    {label}
  </button>
}

view CompanionAdvice(ties: [Tie]) {
  later = Map.of(ties, tie => (tie.later.id, tie.later.name)).values()

  if not later.is_empty() {
    <p class="alert">
      "You can add {locale.list(later)} under “Together with”, and take them off together."
    </p>
  }
}

// Each bundle is kept as it was when it was picked, so the server notices if it's edited afterward.
view CompanionPicker(bundle: Summary, intent: Intent, edit chosen: List<Summary>) {
  var search = ""
  live all = Server.bundles.list()
  live candidates = (@all else []).filter(other => {
    is_movable = if intent is :cancel {
      other.status is :scheduled
    } else {
      other.status is not :released
    }

    is_movable and other.id != bundle.id and text_search.contains(other.details.name, @search)
  })

  fn choose(options: [Option]) {
    ids = options.map(option => option.value)
    added = (@all else []).filter(other => not @chosen.any(it => it.id == other.id))
    @chosen = (@chosen + added).filter(other => ids.has(other.id))
  }

  // An Enter that picks nothing would go on to send the form, and a release can't be undone.
  <div on.keydown={if event.key == "Enter" and event.in_text_field { event.prevent_default() }}>
    <label for="companions">"Together with"</label>
    <combobox.MultiSelect
      id="companions"
      chosen={@chosen.map(as_option)}
      options={@candidates.map(as_option)}
      no_options="There's no such bundle."
      on.search={@search = value}
      on.change={choose(value)}
    />
    <small class="hint">
      "Optional. Bundles that link to each other have to come and go together."
    </small>
  </div>
}

fn as_option(bundle: Summary) -> Option { Option { value: bundle.id, label: bundle.details.name } }
