// What the screens share.
import avatar { Avatar }
import icons { Icon }
import router
import tab
import widgets/dialog
import widgets/menus
import widgets/toasts
import widgets/tooltips
import ../../src/account
import ./sign_in { SignInAgain }

// Goes around every screen.
pub view Layout(children: view()) {
  <title>"High Water Dike Patrol"</title>
  if Server.session_ended { <SignInAgain/> }

  // An invisible screen keeps its typing and its scroll position.
  <div class.signed-out={Server.session_ended}>children()</div>

  // The last title wins, and the screen's may be private.
  if Server.session_ended { <title>"Sign in again"</title> }
}

// Goes around the screens that need no account.
pub view Doorway(children: view()) in Layout { <main class="flow narrow">children()</main> }

// Goes around the screens that need one.
pub view Shell(children: view()) in Layout {
  live me = await Server.account.me()

  task live { await Server.follow_changes() }

  <div class="shell">
    <header>
      <a class="brand" href="/"><Icon name={icons.waves}/>"Dike Patrol"</a>
      if @me.role is not :newcomer { <MainNav is_officer={@me.is_officer}/> }
      <AccountMenu name={@me.name}/>
    </header>
    <main class="flow">children()</main>
  </div>
  <dialog.ConfirmDialog/>
  <toasts.ToastList/>
  <tooltips.Tooltips/>
}

// A hidden tab doesn't follow changes. While this is drawn, it asks for them every 30 seconds.
pub view RefreshWhileHidden() {
  task poll {
    run while not tab.visible

    loop {
      await sleep(30s)
      Server.refresh()
    }
  }
}

view MainNav(is_officer: Bool) {
  <nav>
    <NavLink to="/" area=""><Icon name={icons.map}/>"Dike"</NavLink>
    <NavLink to="/report" area="report"><Icon name={icons.triangle_alert}/>"Report"</NavLink>
    <NavLink to="/spots" area="spots"><Icon name={icons.map_pin}/>"Spots"</NavLink>
    <NavLink to="/log" area="log"><Icon name={icons.scroll_text}/>"Log"</NavLink>
    if is_officer {
      <NavLink to="/setup" area="setup"><Icon name={icons.settings}/>"Setup"</NavLink>
      <NavLink to="/people" area="people"><Icon name={icons.users}/>"People"</NavLink>
    }
  </nav>
}

// `area` is how the addresses that belong under this link begin.
view NavLink(to: Href, area: Str, children: view()) {
  <a href={to} aria-current={if (router.segments().first() else "") == area { "page" }}>
    children()
  </a>
}

view AccountMenu(name: Str) {
  <menus.Menu class="ghost end" aria-label="Your account">
    view label() {
      <Avatar name={name}/> <span class="wide-only">{name}</span>
    }
    <menus.MenuLink href="/account">"Account"</menus.MenuLink>
    <menus.MenuItem on.click={Server.sign_out("/")}>"Sign out"</menus.MenuItem>
  </menus.Menu>
}

// An input and its label. If what's typed is refused, Stet puts the reason after the label, inside
// the div.
pub view Field(label: Str, ...input) {<div><label>{label} <input .../></label></div>}

pub view NumberField(label: Str, unit: Str, is_required: Bool = true, ...input) {
  <div>
    <label>
      {label}
      <span class="input">
        <input inputmode="numeric" autocomplete="off" required={is_required} .../>
        <span aria-hidden="true">{unit}</span>
      </span>
    </label>
  </div>
}

// A table's search only reads a row's fields. This is for a field that has what its cells draw, so
// that a position is found with or without its comma.
pub fn search_text(shown: [Text]) -> Text {
  words = shown.join(" ")
  "{words} {words.replace(",", "")}"
}

// A dialog with a heading, for a form.
pub view FormDialog(title: Str, on.close, children: view()) {
  <dialog.AlertDialog class="form-dialog" aria-label={title} on.close={on.close()}>
    <h2>{title}</h2>
    children()
  </dialog.AlertDialog>
}

pub view FormButtons(submit: Str, on.cancel) {
  <footer>
    <button type="button" on.click={on.cancel()}>"Cancel"</button>
    <button class="primary">{submit}</button>
  </footer>
}
