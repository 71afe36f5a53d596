// One bundle: what it changes, when it goes live, and who has worked on it.
import calls
import icons { Icon }
import router
import widgets/dialog
import ../../src/bundles
import ../../src/review
import ../../src/review { Review }
import ./activity_list { ActivityList }
import ./bundle_forms { DetailsDialog }
import ./change_list { ChangeList }
import ./forecast_view { ForecastView }
import ./labels { StatusBadge, when }
import ./layout { Studio }
import ./preview_screen { preview_path }
import ./release_card { ReleaseCard }
import ./tie_views { DependentList }

view BundleScreen(id: Text) at "/studio/bundles/{id}" in Studio {
  live bundle = await Server.review.of(id)

  <title>{@bundle.summary.details.name}</title>
  <main class="flow">
    <Heading bundle={@bundle}/>
    <div class="with-aside aside-first">
      <div class="stack">
        if @bundle.forecast is some(forecast) and not @bundle.differences.is_empty() {
          <section class="stack link-check" aria-label="Link check">
            <h2>
              if @bundle.expected_at is some(at) {
                "If it went live on {when(at)}"
              } else {
                "If it went live now"
              }
            </h2>
            <ForecastView forecast={forecast}/>
          </section>
        }
        <ChangeList bundle={@bundle}/>
      </div>
      <aside class="stack">
        <ReleaseCard bundle={@bundle}/>
        <DependentList ties={@bundle.built_on_by}/>
        <ActivityList activity={@bundle.activity}/>
      </aside>
    </div>
  </main>
}

view Heading(bundle: Review) {
  live details = bundle.summary.details
  live decision = calls.deciding_on(bundle.summary.revision)
  var is_editing = false

  fn delete() {
    detail = "Its pages and edits can't be brought back."
    if await dialog.confirm(
      "Delete “{@details.name}”?",
      detail: detail,
      accept: "Delete",
      is_destructive: true,
    ) {
      await Server.bundles.delete(@decision.seen)
      router.replace("/studio")
    }
  }

  <header>
    <hgroup>
      <div class="row"><h1>{@details.name}</h1><StatusBadge status={bundle.summary.status}/></div>
      <p class="note">
        if @details.note.is_blank() {
          "Started by {bundle.summary.author}"
        } else {
          "{@details.note}"
        }
      </p>
    </hgroup>
    <a class="button ghost" href={preview_address(bundle)}><Icon name={icons.eye}/>"Preview it"</a>
    if bundle.allowed.has(:write) {
      <button class="ghost" on.click={@is_editing = true}>
        <Icon name={icons.settings_2}/>"Details"
      </button>
    }
    if bundle.allowed.has(:delete) {
      <button class="ghost" on.click={await delete()}>
        <Icon name={icons.trash_2}/>"Delete bundle"
      </button>
    }
  </header>
  if @is_editing {
    <DetailsDialog id={bundle.summary.id} details={@details} on.close={@is_editing = false}/>
  }
}

// Opens on the first page that the bundle writes.
fn preview_address(bundle: Review) -> Href? {
  address = bundle.differences.first_where(it => it.after is not none)?.address else "/"
  moment = bundle.expected_at.map(at => "&at={at}") else ""
  Href.on_this_site("{preview_path(address)}?drafts={bundle.summary.id}{moment}")
}
