// The changes in a bundle.
import ../../src/review { Difference, Review }
import ./labels { KindIcon, kind_label }
import ./page_diff { PageDiff }

pub view ChangeList(bundle: Review) {
  <section class="stack" aria-label="Changes">
    <div class="row"><h2>"Changes"</h2></div>
    if bundle.differences.is_empty() {
      <p class="empty">
        "Nothing here yet. Gather the new pages, edits and removals that should go live together."
      </p>
    }
    for change in bundle.differences { <ChangeCard change={change}/> }
  </section>
}

view ChangeCard(change: Difference) {
  live title = change.after?.content.title else change.before?.content.title else "No such page"

  <article class="card change">
    <div class="row">
      <KindIcon kind={change.kind}/>
      <hgroup><h3>{@title}</h3><p>"{kind_label(change.kind)} · {change.address}"</p></hgroup>
    </div>
    <details open={change.kind is :rewrite}>
      <summary>"What changes"</summary>
      <PageDiff before={change.before} after={change.after}/>
    </details>
  </article>
}
