// The names that this site goes by. A writer may paste a page's whole address from their browser,
// and that link has to be checked like any other.
import logging
import settings
import url
import server/rules
import ../share/addresses
import ./forecast { Problem }
import ./mail_settings
import ./state { database }

pub fn from_settings() -> List<Text> {
  // The server runs without a SITE_URL, and account_mail.stet logs what's wrong with it.
  site_url: Text = ("{mail_settings.site_url()}") catch _ { "" }
  listed = settings.list("HOSTS") else []
  wildcards = listed.filter(name => name.has('*'))
  if not wildcards.is_empty() {
    fail settings.invalid(
      "HOSTS",
      "with the wildcard {wildcards.join(",")}, nobody can tell which links are this site's. List each name in full",
    )
  }

  // HOSTS has no ports, but each of its names reaches this server at SITE_URL's.
  port = url.parse(site_url)?.port else 80
  written = listed + listed.map(name => "{name}:{port}") + [site_url]
  Set.of(written.map(it => addresses.split_url(it).0)).keys()
}

// Saves the site's names, unless they would leave a link broken. `State.rules` would stop that too,
// but couldn't say which links.
pub fn adopt(names: [Text]) {
  db = database.state()
  if db.own_hosts == names { return }

  problems = db.problems_under(names, Clock.now())
  if not problems.is_empty() {
    for problem in problems { report(problem) }
    fail settings.invalid(
      "SITE_URL or HOSTS",
      "a new name would leave those links broken, so nothing was changed. Mend them under the earlier settings",
    )
  }

  database.change(rules.no_caller(), (state, tx) => {
    tx.allow_when_full()
    state.own_hosts = names
  })
}

fn report(problem: Problem) {
  Problem { since, from, to, source, .. } = problem
  when: LogLine = if since is some(at) { "at {at}" } else { "now" }
  logging.error("the page {from} in {source.name} links to {to}, which would be missing {when}")
}
