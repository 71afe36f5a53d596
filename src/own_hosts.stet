// The names that this site goes by. A writer may paste a page's whole address from their browser,
// and that link has to be checked like any other.
import settings
import settings { Given }
import ../share/addresses
import ./mail_settings

pub data OwnHosts { names: List<Text> }

pub fn from_settings() -> OwnHosts {
  // The server runs without a SITE_URL, and account_mail.stet logs what's wrong with it.
  site_url: Text = ("{mail_settings.site_url()}") catch _ { "" }
  urls = (settings.list("HOSTS") else []) + [site_url]
  OwnHosts { names: urls.map(url => addresses.split_url(url).0) }
}

pub fn names() -> List<Text> { Given<OwnHosts>.get().names }
