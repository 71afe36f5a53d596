// Shows the pages that would be carried forward, and those that would be left.
import calls
import widgets/dialog
import widgets/toasts
import ../../src/carrying { LeftPage, Outline }
import ../../src/forecast { Forecast }
import ../../src/releases
import ../../src/summary { Summary }
import ./forecast_view { ForecastView, IdleWarnings, is_clear }
import ./labels { BundleLink }
import ./page_diff { PageDiff }
import ./tie_views { TieNotes }

pub fn has_work(outline: Outline) -> Bool {
  not outline.carried.is_empty() or not outline.left.is_empty()
}

pub view CarryOutline(outline: Outline) {
  for page in outline.left key "{page.bundle.id} {page.address}" {
    <div class="alert warning left-page">
      <p>
        <strong>{page.address}</strong>" in "<BundleLink bundle={page.bundle}/>
        " is left as it is, with its warning. {why_left(page)}"
      </p>
    </div>
  }
  for page in outline.carried key "{page.bundle.id} {page.address}" {
    <section class="stack carried-page">
      <h3>"{page.address} in "<BundleLink bundle={page.bundle}/></h3>
      if page.before?.content == page.after?.content {
        <p class="muted">"Its words stay the same."</p>
      } else {
        <PageDiff before={page.before} after={page.after}/>
      }
      <TieNotes ties={page.ties}/>
    </section>
  }
}

fn why_left(page: LeftPage) -> Text {
  conflict = page.conflict else return "It would be too long to combine."
  sides = "{quoted(conflict.own)} against {quoted(conflict.incoming)}"
  if page.conflict_count == 1 { return "It has a conflict: {sides}." }
  "It has {page.conflict_count} conflicts, such as {sides}."
}

fn quoted(lines: [Text]) -> Text {
  whole = lines.join(" ")
  if whole.is_blank() { return "nothing" }
  if whole.size > 80 { "“{whole.first_bytes(80)}…”" } else { "“{whole}”" }
}

// Carries a bundle's changes forward without moving it.
pub view CarryDialog(bundle: Summary, on.close) {
  live forecast = Server.releases.foresee_carry(bundle.id)

  <dialog.Dialog class="release-dialog" aria-label="Carry changes forward?" on.close={on.close()}>
    <hgroup><h2>"Carry changes forward?"</h2><p>{bundle.details.name}</p></hgroup>
    if @forecast is some(outlook) {
      <CarryForm id={bundle.id} forecast={outlook} on.close={on.close()}/>
    } else {
      if @forecast.failure is some(error) { <p class="alert warning">{error.message}</p> }
      <footer><button on.click={on.close()}>"Close"</button></footer>
    }
  </dialog.Dialog>
}

view CarryForm(id: Text, forecast: Forecast, on.close) {
  live decision = calls.deciding_on(forecast.carry.map(it => it.stamp))
  live has_pages = forecast.carry is some(it) and not it.carried.is_empty()

  fn carry() {
    await Server.releases.carry_forward(id, @decision.seen)
    toasts.show("The changes have been carried forward.", kind: :success)
    await on.close()
  }

  <form on.submit={await carry()}>
    <div class="stack" role="status">
      if @has_pages { <ForecastView forecast={forecast}/> }
      <IdleWarnings changes={forecast.idle}/>
      if forecast.carry is some(outline) and has_work(outline) {
        <CarryOutline outline={outline}/>
      } else {
        <p class="empty">"There's no scheduled page to bring up to date at its addresses."</p>
      }
    </div>
    <footer>
      <button type="button" on.click={on.close()}>"Close"</button>
      <button class="primary" disabled={not @has_pages or not is_clear(forecast)}>
        "Carry them"
      </button>
    </footer>
  </form>
}
