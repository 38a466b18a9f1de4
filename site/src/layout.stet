// What the screens share.
import avatar { Avatar }
import icons { Icon }
import router
import widgets/dialog
import widgets/menus
import widgets/toasts
import ../../src/account
import ../../src/visits
import ./new_slips { NewSlips }
import ./sign_in { SignInAgain }
import ./slip_visit { SlipBar }

// Goes around every screen, including the sign-in form.
pub view Layout(children: view()) {
  live holding = await Server.visits.mine()

  // A slip's holder isn't asked to sign in again, which would keep their screen for the next
  // person.
  var first_holding = @holding

  <title>"Prize Baskets"</title>
  if Server.session_ended and @first_holding is none { <SignInAgain/> }

  // An invisible screen keeps its typing and its scroll position.
  <div class.signed-out={Server.session_ended}>
    children()
    if @first_holding is some(held) {
      <SlipBar holding={held} has_ended={@holding is none or Server.session_ended}/>
    }
    <NewSlips/>
    <dialog.ConfirmDialog/>
    <toasts.ToastList/>
  </div>

  // The last title wins, and the screen's may be private.
  if Server.session_ended { <title>"Sign in again"</title> }
}

// Goes around the screens that need an account or a slip.
pub view Shell(children: view()) in Layout {
  live name = await Server.account.my_name()
  live is_volunteer = await Server.account.is_volunteer()
  live holding = await Server.visits.mine()
  live section = router.segments().first() else "drawings"

  task live { await Server.follow_changes() }

  <div class="shell">
    <header>
      <a class="brand" href="/"><Icon name={icons.ticket}/>"Prize Baskets"</a>
      if @is_volunteer {
        <nav aria-label="Main">
          <a href="/" aria-current={if @section == "drawings" { "page" }}>
            <Icon name={icons.gift}/>"Drawings"
          </a>
          <a href="/people" aria-current={if @section == "people" { "page" }}>
            <Icon name={icons.users}/>"People"
          </a>
        </nav>
      }
      <div class="row end">
        if @holding is none { <AccountMenu name={@name}/> }
      </div>
    </header>
    <main class="flow">children()</main>
  </div>
}

view AccountMenu(name: Str) {
  <menus.Menu class="ghost" aria-label="Account menu">
    view label() {
      <Avatar name={name}/> <span class="wide-only">{name}</span>
    }
    <menus.MenuLink href="/account">"Your account"</menus.MenuLink>
    <menus.MenuItem on.click={Server.sign_out("/")}>"Sign out"</menus.MenuItem>
  </menus.Menu>
}

// Goes around the forms that a visitor can use.
pub view VisitorLayout(children: view()) in Layout {
  <main class="flow narrow">children()</main>
}

// An input and its label. If what's typed is refused, Stet puts the reason after the label, inside
// the div.
pub view Field(label: Str, ...input) {<div><label>{label} <input .../></label></div>}
