// What the team's screens share.
import avatar { Avatar }
import icons { Icon }
import router
import widgets/dialog
import widgets/menus
import widgets/toasts
import widgets/tooltips
import ./sign_in { SignInAgain }
import ../../src/account

// Goes around every screen.
pub view Layout(children: view()) {
  if Server.session_ended { <SignInAgain/> }

  // An invisible screen keeps its typing and its scroll position.
  <div class.signed-out={Server.session_ended}>children()</div>

  // The last title wins, and the screen's may be private.
  if Server.session_ended { <title>"Sign in again"</title> }
}

// Goes around the screens that need an account.
pub view Studio(children: view()) in Layout {
  live name = await Server.account.my_name()
  live is_publisher = await Server.account.is_publisher()

  task live { await Server.follow_changes() }

  <div class="shell">
    <header>
      <a class="brand" href="/studio"><Icon name={icons.calendar_clock}/>"Slated"</a>
      <nav aria-label="Studio">
        <NavLink section="" href="/studio"><Icon name={icons.calendar_days}/>"Schedule"</NavLink>
        <NavLink section="bundles" href="/studio/bundles">
          <Icon name={icons.layers}/>"Bundles"
        </NavLink>
        <NavLink section="pages" href="/studio/pages">
          <Icon name={icons.file_text}/>"Pages"
        </NavLink>
        <NavLink section="preview" href="/studio/preview">
          <Icon name={icons.eye}/>"Preview"
        </NavLink>
        if @is_publisher {
          <NavLink section="people" href="/studio/people">
            <Icon name={icons.users}/>"People"
          </NavLink>
        }
      </nav>
      <menus.Menu class="ghost" aria-label="Account menu">
        view label() {
          <Avatar name={@name}/><span class="wide-only">{@name}</span>
        }
        <menus.MenuLink href="/studio/account">"Your account"</menus.MenuLink>
        <menus.MenuItem on.click={Server.sign_out("/studio")}>"Sign out"</menus.MenuItem>
      </menus.Menu>
    </header>
    children()
  </div>
  <dialog.ConfirmDialog/>
  <toasts.ToastList/>
  <tooltips.Tooltips/>
}

// `section` is the part of the address that follows /studio.
view NavLink(section: Str, children: view(), ...a) {
  live is_current = (router.segments().get(1) else "") == section

  <a aria-current={if @is_current { "page" }} ...>
    children()
  </a>
}

// Goes around the few screens that someone uses before they've signed in.
pub view Entrance(children: view()) {
  <main class="flow narrow entrance">
    <p class="wordmark"><Icon name={icons.calendar_clock}/>"Slated"</p>
    children()
  </main>
}

// An input and its label. If what's typed is refused, Stet puts the reason after the label, inside
// the div.
pub view Field(label: Str, hint: Str = "", ...input) {
  <div>
    <label>{label} <input .../></label>
    if not hint.is_empty() { <small class="hint">{hint}</small> }
  </div>
}
