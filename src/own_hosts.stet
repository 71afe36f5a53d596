// The names that this site goes by. A writer may paste a page's whole address from their browser,
// and that link has to be checked like any other.
import settings
import settings { Given }
import url
import ../share/addresses
import ./mail_settings

pub data OwnHosts { names: List<Text> }

pub fn from_settings() -> OwnHosts {
  // The server runs without a SITE_URL, and account_mail.stet logs what's wrong with it.
  site_url: Text = ("{mail_settings.site_url()}") catch _ { "" }
  listed = settings.list("HOSTS") else []

  // HOSTS has no ports, but each of its names reaches this server at SITE_URL's.
  port = url.parse(site_url)?.port else 80
  written = listed + listed.map(name => "{name}:{port}") + [site_url]
  OwnHosts { names: Set.of(written.map(it => addresses.split_url(it).0)).keys() }
}

pub fn names() -> List<Text> { Given<OwnHosts>.get().names }
