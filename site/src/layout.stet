// What the screens share.
import icons { Icon }
import router
import widgets/dialog
import widgets/toasts
import widgets/tooltips
import ../../src/account
import ../../src/register
import ./sign_in { SignInAgain }

// Goes around every screen, including the sign-in form.
pub view Layout(children: view()) {
  <title>"Landing Crane"</title>
  if Server.session_ended { <SignInAgain/> }

  // An invisible screen keeps its typing and its scroll position.
  <div class.signed-out={Server.session_ended}>children()</div>
  <dialog.ConfirmDialog/>
  <toasts.ToastList/>
  <tooltips.Tooltips/>

  // The last title wins, and the screen's may be private.
  if Server.session_ended { <title>"Sign in again"</title> }
}

// Goes around the screens that need an account.
pub view Shell(children: view()) in Layout {
  live me = await Server.account.me()
  live waiting = await Server.register.waiting_count()

  task live { await Server.follow_changes() }

  <div class="shell">
    <header class="dark">
      <a class="brand" href="/"><Icon name={icons.anchor}/>"Landing Crane"</a>
      <nav>
        <NavLink href="/" section=""><Icon name={icons.list_ordered}/>"Line"</NavLink>
        <NavLink href="/mornings" section="mornings">
          <Icon name={icons.calendar_days}/>"Mornings"
        </NavLink>
        <NavLink href="/boats" section="boats">
          <Icon name={icons.ship}/>
          "Boats"
          if @waiting > 0 {
            <span class="waiting-count" data-tip="Waiting to be admitted">"{@waiting}"</span>
          }
        </NavLink>
        if @me.is_master {
          <NavLink href="/people" section="people"><Icon name={icons.users}/>"People"</NavLink>
        }
        <NavLink href="/account" section="account">
          <Icon name={icons.circle_user}/>"Account"
        </NavLink>
      </nav>
      <div class="row">
        <span class="muted wide-only">{@me.name}</span>
        <button class="ghost small" on.click={Server.sign_out("/")}>"Sign out"</button>
      </div>
    </header>
    children()
  </div>
}

view NavLink(section: Str, children: view(), ...a) {
  <a aria-current={if (router.segments().first() else "") == section { "page" }} ...>
    children()
  </a>
}

// An input and its label. If what's typed is refused, Stet puts the reason after the label, inside
// the div.
pub view Field(label: Str, ...input) {<div><label>{label} <input .../></label></div>}
