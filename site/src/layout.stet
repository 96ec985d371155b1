// The frames that go around the screens.
import avatar { Avatar }
import icons { Icon }
import router
import widgets/dialog
import widgets/toasts
import ../../src/account
import ../../src/inbox
import ./sign_in { SignInAgain }

const app_name = "When Two Notes Disagree"

// Goes around every screen.
pub view Layout(children: view()) {
  <title>{app_name}</title>
  if Server.session_ended { <SignInAgain/> }

  // An invisible screen keeps its typing and its scroll position.
  <div class.signed-out={Server.session_ended}>children()</div>

  // The last title wins, and the screen's may be private.
  if Server.session_ended { <title>"Sign in again"</title> }
}

// Goes around what a visitor can see.
pub view Entrance(children: view()) {
  <div class="entrance">
    <aside class="dark">
      <Icon name={icons.clapperboard}/>
      <p class="app-name">{app_name}</p>
      <p>
        "Pair two notes that can't both be built, and they go to the nearest person above both authors. You build only what still stands."
      </p>
    </aside>
    <main class="flow narrow">children()</main>
  </div>
}

pub view VisitorLayout(children: view()) in Layout { <Entrance>children()</Entrance> }

// Goes around the screens that need an account.
pub view Shell(children: view()) in Layout {
  live me = await Server.account.me()
  live waiting = await Server.inbox.waiting_for_me()
  live section = router.segments().first() else "scenes"

  task live { await Server.follow_changes() }

  <div class="shell">
    <header>
      <a class="brand" href="/"><Icon name={icons.clapperboard}/>"Two Notes"</a>
      <nav>
        <a href="/" aria-current={if @section == "scenes" { "page" }}>
          <Icon name={icons.film}/>
          "Scenes"
        </a>
        <a href="/conflicts" aria-current={if @section == "conflicts" { "page" }}>
          <Icon name={icons.git_merge}/>
          "Conflicts"
          if @waiting > 0 {
            <span class="badge" title="Waiting for you">"{@waiting}"</span>
          }
        </a>
        <a href="/crew" aria-current={if @section == "crew" { "page" }}>
          <Icon name={icons.network}/>
          "Crew"
        </a>
      </nav>
      <div class="row">
        <a class="me" href="/account" aria-label="Your account">
          <Avatar name={@me.name}/>
          <span class="wide-only">{@me.name}</span>
        </a>
        <button class="ghost small" on.click={Server.sign_out("/")}>"Sign out"</button>
      </div>
    </header>
    <main class="flow">children()</main>
  </div>
  <dialog.ConfirmDialog/>
  <toasts.ToastList/>
}

// An input and its label. If what's typed is refused, Stet puts the reason after the label, inside
// the div.
pub view Field(label: Str, ...input) {<div><label>{label} <input .../></label></div>}
