// What the screens share.
import avatar { Avatar }
import drafts
import icons { Icon }
import router
import widgets/dialog
import widgets/menus
import widgets/toasts
import /src/account
import ./sign_in { SignInAgain }

pub const desk_name = "Domain Disputes Desk"

// Goes around every screen, including the sign-in form.
pub view Layout(children: view()) {
  <title>{desk_name}</title>
  if Server.session_ended { <SignInAgain/> }

  // An invisible screen keeps its typing and its scroll position.
  <div class.signed-out={Server.session_ended}>
    children()
    <dialog.ConfirmDialog/>
    <toasts.ToastList/>
  </div>

  // The last title wins, and the screen's may be private.
  if Server.session_ended { <title>"Sign in again"</title> }
}

// Goes around the screens that a visitor can open.
pub view Lobby(children: view()) in Layout {
  <main class="flow narrow">
    <Brand/>
    children()
  </main>
}

// Goes around the screens that need an account.
pub view Shell(children: view()) in Layout {
  live me = await Server.account.me()
  live section = router.segments().first() else "cases"

  // Shows what the others in a case have done meanwhile.
  task live { await Server.follow_changes() }

  <div class="shell">
    <header>
      <Brand/>
      <nav>
        <a href="/" aria-current={if @section is "cases" | "panel" { "page" }}>
          <Icon name={icons.folder_open}/>
          "Cases"
        </a>
        if @me.is_officer {
          <a href="/panelists" aria-current={if @section == "panelists" { "page" }}>
            <Icon name={icons.gavel}/>
            "Panelists"
          </a>
          <a href="/people" aria-current={if @section == "people" { "page" }}>
            <Icon name={icons.users}/>
            "People"
          </a>
        }
      </nav>
      <AccountMenu name={@me.name}/>
    </header>
    // A paper whose form has gone, as when the case was closed, can still be copied.
    <div class="unsent"><drafts.UnsavedDrafts/></div>
    children()
  </div>
}

pub view Brand() {
  <a class="brand" href="/"><Icon name={icons.scale}/>{desk_name}</a>
}

view AccountMenu(name: Str) {
  <div class="row">
    <menus.Menu class="ghost" aria-label="Account menu">
      view label() {
        <Avatar name={name}/>
        <span class="wide-only">{name}</span>
      }
      <menus.MenuLink href="/account">"Your account"</menus.MenuLink>
      // This waits for unfinished saves itself, and holds even if the tab is closed meanwhile.
      <menus.MenuItem on.click={Server.sign_out("/")}>"Sign out"</menus.MenuItem>
    </menus.Menu>
  </div>
}

// An input and its label. If what's typed is refused, Stet puts the reason after the label, inside
// the div.
pub view Field(label: Str, ...input) {<div><label>{label} <input .../></label></div>}

// This isn't `type="email"`, in which Chromium turns ann@straße.de into ann@strasse.de, and refuses
// an accent before the @. The server trims the address and checks it.
pub view EmailField(label: Str, ...input) {
  <Field
    label={label}
    inputmode="email"
    autocapitalize="none"
    autocorrect="off"
    spellcheck="false"
    data-never-store=""
    ...
  />
}
