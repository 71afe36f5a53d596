// Every address outside /studio is a page of the site.
import ./site_view { SiteView }
import ../../src/website

view VisitorScreen(path: List<Text>) at "/{path}" {
  live screen = await Server.website.read(path.join("/"))

  // A page that's left open would otherwise go on offering links that a release has taken away.
  task keep_up {
    loop {
      await sleep(30s)
      Server.refresh()
    }
  }

  <title>{@screen.article?.title else "Page not found"}</title>
  <div class="visitor">
    <main>
      <SiteView screen={@screen}>
        view page_link(address, words) { <a href={Href.on_this_site(address)}>{words}</a> }
        view no_page() {
          <meta name="http-status" content={if path.is_empty() { "200" } else { "404" }}/>
          if path.is_empty() {
            <title>"Coming soon"</title>
            <h1>"Coming soon"</h1>
            <p>"This site has no home page yet."</p>
          } else {
            <h1>"Page not found"</h1>
            <p>"There's no page at this address."</p>
          }
        }
      </SiteView>
    </main>
    <footer><a href="/studio">"Team sign-in"</a></footer>
  </div>
}
