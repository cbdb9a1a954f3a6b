// What the screens share.
import avatar { Avatar }
import icons { Icon }
import widgets/dialog
import widgets/menus
import widgets/toasts
import widgets/tooltips
import ../../share/isolation { isolated }
import ../../src/account
import ./sign_in { SignInAgain }

// Goes around every screen.
pub view Layout(children: view()) {
  <title>"Blind Claims"</title>
  if Server.session_ended { <SignInAgain/> }

  // An invisible screen keeps its typing and its scroll position.
  <div class.signed-out={Server.session_ended}>children()</div>
  <dialog.ConfirmDialog/>
  <toasts.ToastList/>
  <tooltips.Tooltips/>

  // The last title wins, and the screen's may be private.
  if Server.session_ended { <title>"Sign in again"</title> }
}

// Goes around the screens that need no account.
pub view VisitorLayout(children: view()) in Layout { <PlainFrame>children()</PlainFrame> }

pub view PlainFrame(children: view()) {
  <div class="shell">
    <header><Brand/></header>
    <main class="flow narrow">children()</main>
  </div>
}

// Goes around a user's screens that are outside any league.
pub view UserLayout(children: view()) in Layout {
  live name = await Server.account.my_name()

  <div class="shell">
    <header><Brand/><AccountMenu name={@name}/></header>
    <main class="flow">children()</main>
  </div>
}

view Brand() {
  <a class="brand" href="/"><Icon name={icons.gavel}/>"Blind Claims"</a>
}

pub view AccountMenu(name: Str) {
  <div class="row end">
    <menus.Menu class="ghost" aria-label="Account menu">
      view label() {
        <Avatar name={name}/><span class="header-name wide-only" dir="auto">{isolated(name)}</span>
      }
      <menus.MenuLink href="/">"Your leagues"</menus.MenuLink>
      <menus.MenuLink href="/account">"Your account"</menus.MenuLink>
    </menus.Menu>
    <button
      class="ghost icon"
      aria-label="Sign out"
      data-tip="Sign out"
      on.click={Server.sign_out("/")}
    >
      <Icon name={icons.log_out}/>
    </button>
  </div>
}

// An input and its label. If what's typed is refused, Stet puts the reason after the label, inside
// the div.
pub view Field(label: Str, ...input) {<div><label>{label} <input .../></label></div>}
