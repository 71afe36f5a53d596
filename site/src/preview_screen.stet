// The site at a chosen moment. The moment and the drafts are in the address, so a preview can be
// sent to a colleague, and they stay as they are while its links are followed.
import icons { Icon }
import locale
import router
import ../../share/page_text
import ../../src/preview
import ../../src/preview { ListedPage, Stop }
import ../../src/schedule { Named }
import ./forecast_view { ProblemItem }
import ./labels { when }
import ./layout { Studio }
import ./site_view { SiteView }

view PreviewScreen(
  path: List<Text>,
  edit at: Moment? = none,
  edit drafts: List<Text> = [],
) at "/studio/preview/{path}" in Studio {
  live shown = await Server.preview.get(path.join("/"), @at, @drafts)
  live current = "/{path.join("/")}"

  <title>"Preview of {@current}"</title>
  <main class="flow">
    <header>
      <h1>"Preview"</h1>
      <label class="moment-field">
        "Any moment" <input type="datetime-local" value={edit @at}/>
      </label>
    </header>
    <Stops stops={@shown.stops} at={edit @at}/>
    <div class="with-aside">
      <div class="browser">
        <div class="row">
          <Icon name={icons.globe}/>
          <strong>{@current}</strong>
          <span class="end">
            if @at is some(moment) { "As of {when(moment)}" } else { "As of now" }
          </span>
        </div>
        <SiteView screen={@shown.screen}>
          view page_link(address, words) {
            <a
              href={preview_of(address)}
              class.broken={not @shown.pages.any(page => page.address == address)}
            >
              {words}
            </a>
          }
          view no_page() {
            <h1>"No page here"</h1><p>"There's nothing at {@current} at this moment."</p>
          }
        </SiteView>
      </div>
      <aside class="stack">
        <section class="stack" aria-label="Links">
          <h2>"Links"</h2>
          if @shown.problems.is_empty() {
            <p class="alert success">"Every link works at this moment."</p>
          } else {
            <ul class="problems">
              for i, problem in @shown.problems key i { <ProblemItem problem={problem}/> }
            </ul>
          }
        </section>
        if not @shown.unscheduled.is_empty() {
          <DraftSwitches bundles={@shown.unscheduled} chosen={edit @drafts}/>
        }
        <PageList pages={@shown.pages} current={@current}/>
      </aside>
    </div>
  </main>
}

pub fn preview_path(address: Str) -> Text {
  "/studio/preview{address.strip_suffix("/") else address}"
}

fn preview_of(address: Str) -> Href? {
  if page_text.lacks_address(address) { return none }
  router.with_current_query(try Href.on_this_site(preview_path(address)))
}

view Stops(stops: [Stop], edit at: Moment?) {
  <div class="stops" role="group" aria-label="Releases to come">
    <button class="plain reached" aria-pressed={@at is none} on.click={@at = none}>
      <strong>"Now"</strong><small>"The live site"</small>
    </button>
    for stop in stops {
      <button
        class="plain"
        class.reached={@at is some(moment) and moment >= stop.at}
        aria-pressed={@at == stop.at}
        on.click={@at = stop.at}
      >
        <strong>{locale.list(stop.names)}</strong><small>{locale.date_time(stop.at)}</small>
      </button>
    }
  </div>
}

view DraftSwitches(bundles: [Named], edit chosen: List<Text>) {
  <section class="stack" aria-label="Unscheduled bundles">
    <h2>"What if these were live too?"</h2>
    for bundle in bundles {
      <label>
        <input
          type="checkbox"
          role="switch"
          checked={@chosen.has(bundle.id)}
          on.change={
            if checked { @chosen.push(bundle.id) } else { @chosen.retain(id => id != bundle.id) }
          }
        />
        {bundle.name}
      </label>
    }
  </section>
}

view PageList(pages: [ListedPage], current: Str) {
  <section class="stack" aria-label="Pages">
    <h2>{pages.size.with_noun("page", "pages")}</h2>
    <ul class="page-list">
      for page in pages {
        <li>
          <a href={preview_of(page.address)} aria-current={if page.address == current { "page" }}>
            <span>{page.address}</span><small class="muted">{page.source.name}</small>
          </a>
        </li>
      }
    </ul>
  </section>
}
