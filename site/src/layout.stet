// The frames that go around the screens.
import avatar { Avatar }
import icons { Icon }
import router
import widgets/dialog
import widgets/toasts
import ../../src/account
import ./sign_in { SignInAgain }

// Goes around every screen.
pub view Layout(children: view()) {
  <title>"When Three Owners Agree"</title>
  if Server.session_ended { <SignInAgain/> }

  // An invisible screen keeps its typing and its scroll position.
  <div class.signed-out={Server.session_ended}>
    children()
    <dialog.ConfirmDialog/>
    <toasts.ToastList/>
  </div>

  // The last title wins, and the screen's may be private.
  if Server.session_ended { <title>"Sign in again"</title> }
}

// Goes around the screens that need no account.
pub view Doorway(children: view()) in Layout { <main class="flow narrow">children()</main> }

// Goes around the screens that need an account.
pub view Shell(children: view()) in Layout {
  live me = await Server.account.me()

  task live { await Server.follow_changes() }

  <div class="shell">
    <header class="dark">
      <a class="brand" href="/"><Icon name={icons.truck}/><span>"Three Owners"</span></a>
      if @me.is_owner or @me.is_secretary { <Navigation me={@me}/> }
      <div class="row end session">
        <a class="row me" href="/account" aria-label="Your account">
          <Avatar name={@me.name}/>
          <span class="wide-only">{@me.name}</span>
        </a>
        <button class="ghost small" on.click={Server.sign_out("/")}>"Sign out"</button>
      </div>
    </header>
    <main class="flow">children()</main>
  </div>
}

view Navigation(me: account.Me) {
  <nav>
    <NavLink section=""><Icon name={icons.triangle_alert}/>"Warnings"</NavLink>
    <NavLink section="brokers"><Icon name={icons.book_user}/>"Brokers"</NavLink>
    if me.is_owner {
      <NavLink section="complaints"><Icon name={icons.lock}/>"My complaints"</NavLink>
    }
    <NavLink section="matches"><Icon name={icons.handshake}/>"Matches"</NavLink>
    if me.is_secretary {
      <NavLink section="people"><Icon name={icons.users}/>"Members"</NavLink>
    }
  </nav>
}

view NavLink(section: Str, children: view()) {
  live is_current = (router.segments().first() else "") == section

  // A hole in an address can't be empty.
  <a
    href={if section.is_empty() { "/" } else { "/{section}" }}
    aria-current={if @is_current { "page" }}
  >
    children()
  </a>
}
