// The changes in a bundle.
import calls
import widgets/dialog
import ../../share/addresses { Address }
import ../../src/changes
import ../../src/review { Difference, Review }
import ./change_dialogs { ChangeButtons }
import ./forecast_view { IdleWarnings }
import ./labels { BundleLink, KindIcon, kind_label }
import ./page_diff { PageDiff }
import ./tie_views { TieNotes }
import ./update_dialog { UpdateDialog }

pub view ChangeList(bundle: Review) {
  <section class="stack" aria-label="Changes">
    <div class="row">
      <h2>"Changes"</h2>
      if bundle.allowed.has(:write) { <ChangeButtons bundle={bundle.summary}/> }
    </div>
    if bundle.differences.is_empty() {
      <p class="empty">
        "Nothing here yet. Gather the new pages, edits and removals that should go live together."
      </p>
    }
    for change in bundle.differences { <ChangeCard bundle={bundle} change={change}/> }
  </section>
}

view ChangeCard(bundle: Review, change: Difference) {
  live title = change.after?.content.title else change.before?.content.title else "No such page"
  live overwrite = bundle.overwrites.first_where(it => it.address == change.address)
  live decision = calls.deciding_on(bundle.summary.revision)
  var is_updating = false

  fn discard() {
    address = Address.of(change.address) else return
    if await dialog.confirm(
      "Discard the change to {address}?",
      accept: "Discard it",
      is_destructive: true,
    ) {
      await Server.changes.discard(@decision.seen, address)
    }
  }

  <article class="card change">
    <div class="row">
      <KindIcon kind={change.kind}/>
      <hgroup><h3>{@title}</h3><p>"{kind_label(change.kind)} · {change.address}"</p></hgroup>
      if bundle.allowed.has(:write) {
        if change.kind is not :removal {
          <a
            class="button small"
            aria-label="Edit {change.address}"
            href="/studio/bundles/{bundle.summary.id}/edit?page={change.address}"
          >
            "Edit"
          </a>
        }
        <button
          class="ghost small"
          aria-label="Discard {change.address}"
          on.click={await discard()}
        >
          "Discard"
        </button>
      }
    </div>
    <TieNotes ties={change.ties}/>
    <IdleWarnings changes={bundle.idle.filter(it => it.address == change.address)}/>
    if @overwrite is some(overwrite) {
      <div class="alert warning overwrite">
        <p>
          if overwrite.is_removal {
            "This removes the version from "<BundleLink bundle={overwrite.earlier}/>
            ", and wasn't checked against it. Check below that nothing is lost."
          } else {
            "This replaces the version from "<BundleLink bundle={overwrite.earlier}/>
            ", and wasn't written from it. Check below that nothing is lost, or let out early."
          }
        </p>
        if bundle.allowed.has(:write) {
          if overwrite.can_combine {
            <button class="small" on.click={@is_updating = true}>"Bring up to date"</button>
          }
          <button
            class="small"
            on.click={
              await Server.changes.accept_base(
                bundle.summary.id,
                change.address,
                change.before?.content,
              )
            }
          >
            "I've checked"
          </button>
        }
      </div>
    }
    <details open={change.kind is :rewrite or @overwrite?.is_removal == true}>
      <summary>"What changes"</summary>
      <PageDiff before={change.before} after={change.after}/>
    </details>
  </article>
  if @is_updating {
    <UpdateDialog id={bundle.summary.id} address={change.address} on.close={@is_updating = false}/>
  }
}
