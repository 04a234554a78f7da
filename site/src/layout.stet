// What the screens share.
import avatar { Avatar }
import icons { Icon }
import router
import widgets/dialog
import widgets/menus
import widgets/toasts
import widgets/tooltips
import ../../src/account
import ./sign_in { SignInAgain }

// Goes around every screen.
pub view Layout(children: view()) {
  <title>"What Feels Like Fair"</title>
  if Server.session_ended { <SignInAgain/> }

  // An invisible screen keeps its typing and its scroll position.
  <div class.signed-out={Server.session_ended}>children()</div>

  // The last title wins, and the screen's may be private.
  if Server.session_ended { <title>"Sign in again"</title> }
}

// Goes around the screens that need an account, and keeps them up to date.
pub view Shell(children: view()) in Frame {
  task live { await Server.follow_changes() }

  children()
}

// A screen that uses this in place of Shell has to follow changes itself.
pub view Frame(children: view()) in Layout {
  live name = await Server.account.my_name()
  live is_in_studio = await Server.account.is_staff()
  live section = router.segments().first() else "studies"

  <div class="shell">
    <header>
      <a class="brand" href="/"><Icon name={icons.scale}/>"What Feels Like Fair"</a>
      if @is_in_studio {
        <nav>
          <a href="/" aria-current={if @section == "studies" { "page" }}>
            <Icon name={icons.chart_spline}/>"Studies"
          </a>
          <a href="/people" aria-current={if @section == "people" { "page" }}>
            <Icon name={icons.users}/>"People"
          </a>
        </nav>
      }
      <menus.Menu class="ghost end" aria-label="Account">
        view label() {
          <Avatar name={@name}/><span class="wide-only">{@name}</span>
        }
        <menus.MenuLink href="/account">"Your account"</menus.MenuLink>
        <menus.MenuItem on.click={Server.sign_out("/")}>"Sign out"</menus.MenuItem>
      </menus.Menu>
    </header>
    <main class="flow">children()</main>
  </div>
  <dialog.ConfirmDialog/>
  <toasts.ToastList/>
  <tooltips.Tooltips/>
}

// Goes around the screens that a visitor uses to get into their account.
pub view Doorway(children: view()) in Layout {
  <main class="flow narrow">children()</main>
}

// An input and its label. If what's typed is refused, Stet puts the reason after the label, inside
// the div.
pub view Field(label: Str, ...input) {<div><label>{label} <input .../></label></div>}

// A click outside a dialog or a press of Escape may be a slip, so this asks before it drops any
// typing.
pub view FormDialog(label: Str, on.close, children: view()) {
  var is_touched = false

  action dismiss() {
    skip if running

    if not @is_touched
        or await dialog.confirm(
          "Discard what you've typed?",
          accept: "Discard it",
          decline: "Keep editing",
          is_destructive: true,
        ) {
      await on.close()
    }
  }

  <dialog.Dialog aria-label={label} on.input={@is_touched = true} on.close={dismiss()}>
    children()
  </dialog.Dialog>
}

pub view FormButtons(submit: Str, on.cancel) {
  <footer>
    <button type="button" on.click={on.cancel()}>"Cancel"</button>
    <button class="primary">{submit}</button>
  </footer>
}
