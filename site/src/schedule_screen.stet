// The team's first screen: what's coming, and what's still being prepared.
import icons { Icon }
import widgets/relative_time { RelativeTime }
import ../../src/bundle { Status }
import ../../src/overview
import ../../src/overview { Release, Unscheduled }
import ../../src/sample
import ../../src/summary { Summary }
import ./bundle_forms { NewBundleButton }
import ./day_strip { DayStrip }
import ./labels { BundleLink, KindIcon, when }
import ./layout { Studio }

view ScheduleScreen() at "/studio" in Studio {
  live plan = await Server.overview.get()
  live offers_sample = await Server.sample.is_offered()

  <title>"Schedule"</title>
  <main class="flow">
    <header>
      <hgroup>
        <h1>"Schedule"</h1>
        <p>"A bundle only gets a time if every link would work, then and afterward."</p>
      </hgroup>
      <NewBundleButton/>
    </header>
    if @offers_sample { <SampleOffer/> }
    <DayStrip releases={@plan.releases}/>
    <div class="with-aside">
      <ol class="timeline" aria-label="Releases to come">
        <li class="now">
          <div class="row">
            <hgroup>
              <h2>"Now"</h2><p>"{@plan.page_count.with_noun("page", "pages")} live"</p>
            </hgroup>
            <a class="button ghost small end" href="/">
              <Icon name={icons.globe}/>"Visit the site"
            </a>
          </div>
          if @plan.releases.is_empty() {
            <p class="empty">"Nothing is scheduled, so the site will stay as it is."</p>
          }
        </li>
        for release in @plan.releases { <ReleaseItem release={release}/> }
      </ol>
      <aside class="stack">
        <Shelf
          title="Ready to schedule"
          status={:ready}
          all={@plan.unscheduled}
          empty="Nothing is waiting for a publisher."
        />
        <Shelf title="Drafts" status={:draft} all={@plan.unscheduled} empty="There are no drafts."/>
      </aside>
    </div>
  </main>
}

view SampleOffer() {
  <div class="card row">
    <hgroup>
      <h2>"Just trying it out?"</h2>
      <p>
        "Load a coffee roaster's site with five launches waiting. Its first pages go live at once."
      </p>
    </hgroup>
    <button class="end" on.click={await Server.sample.load()}>"Load the sample site"</button>
  </div>
}

view ReleaseItem(release: Release) {
  <li>
    <div class="row">
      <hgroup>
        <h2>{when(release.at)}</h2>
        <p>
          <RelativeTime at={release.at}/>
          " · {release.page_count.with_noun("page", "pages")} afterward"
        </p>
      </hgroup>
      <a
        class="button ghost small end"
        href="/studio/preview?at={release.at}"
        aria-label="Preview {when(release.at)}"
      >
        <Icon name={icons.eye}/>"Preview"
      </a>
    </div>
    for coming in release.bundles key coming.summary.id {
      <BundleCard bundle={coming.summary}>
        for other in coming.needs {
          <p class="needs">
            <Icon name={icons.link}/><span>"Links to pages from "<BundleLink bundle={other}/></span>
          </p>
        }
      </BundleCard>
    }
  </li>
}

view Shelf(title: Str, status: Status, all: [Unscheduled], empty: Str) {
  live listed = all.filter(bundle => bundle.summary.status == status)

  <section class="stack shelf-{status.name}" aria-label={title}>
    <h2>{title}</h2>
    if @listed.is_empty() { <p class="muted">{empty}</p> }
    for bundle in @listed key bundle.summary.id {
      <BundleCard bundle={bundle.summary}>
        if bundle.summary.details.aiming_for is some(at) {
          <small class="muted">"Aiming for {when(at)}"</small>
        }
        if bundle.summary.changes.is_empty() {
          <p class="status">"No changes yet"</p>
        } else if bundle.broken_links == 0 {
          <p class="status success">"Links are fine"</p>
        } else {
          <p class="status danger">
            "Would break {bundle.broken_links.with_noun("link", "links")}"
          </p>
        }
      </BundleCard>
    }
  </section>
}

view BundleCard(bundle: Summary, children: view()) {
  <article class="card bundle-card">
    <div class="row">
      <h3><a href="/studio/bundles/{bundle.id}">{bundle.details.name}</a></h3>
      <small class="muted end">{bundle.author}</small>
    </div>
    if not bundle.changes.is_empty() {
      <ul>
        for change in bundle.changes { <li><KindIcon kind={change.kind}/>{change.address}</li> }
      </ul>
    }
    children()
  </article>
}
