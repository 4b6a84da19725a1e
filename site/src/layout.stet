// What the screens share.
import avatar { Avatar }
import icons { Icon }
import router
import widgets/toasts
import widgets/tooltips
import ../../src/account
import ./forms { OpenForm }
import ./sign_in { SignInAgain }

// Goes around every screen.
pub view Layout(children: view()) {
  <title>"Vessel board"</title>
  if Server.session_ended { <SignInAgain/> }

  // An invisible screen keeps its typing and its scroll position.
  <div class.signed-out={Server.session_ended}>children()</div>

  // The last title wins, and the screen's may be private.
  if Server.session_ended { <title>"Sign in again"</title> }
}

// Goes around the screens for someone who isn't signed in.
pub view VisitorLayout(children: view()) in Layout { <Doorway>children()</Doorway> }

pub view Doorway(children: view()) {
  <div class="doorway">
    <aside>
      <Icon name={icons.ship}/>
      <h2>"The report that's missing"</h2>
      <p>
        "Leave port, head home, arrive, unload. Send the quota office your reports in any order, and see at once if one has been skipped."
      </p>
    </aside>
    <main>children()</main>
  </div>
}

// Goes around the screens that need an account.
pub view Shell(children: view()) in Layout {
  live me = await Server.account.me()

  task live { await Server.follow_changes() }

  <div class="shell">
    <header class="dark">
      <a class="brand" href="/"><Icon name={icons.ship}/>"Vessel board"</a>
      <nav>
        <a href="/" aria-current={current("")}><Icon name={icons.anchor}/>"Board"</a>
        <a href="/owed" aria-current={current("owed")}><Icon name={icons.clipboard_list}/>"Owed"</a>
        if @me.is_clerk {
          <a href="/fleet" aria-current={current("fleet")}><Icon name={icons.sailboat}/>"Fleet"</a>
          <a href="/people" aria-current={current("people")}><Icon name={icons.users}/>"People"</a>
        }
      </nav>
      <div class="row">
        <a class="button ghost account" href="/account" aria-label="Your account">
          <Avatar name={@me.name}/>
          <span class="wide-only">{@me.name}</span>
        </a>
        <button class="ghost" on.click={Server.sign_out("/")}>"Sign out"</button>
      </div>
    </header>
    <main class="flow">children()</main>
  </div>
  <OpenForm/>
  <tooltips.Tooltips/>
  <toasts.ToastList/>
}

fn current(section: Str) -> Literal? {
  if (router.segments().first() else "") == section { "page" } else { none }
}

// An input and its label. If what's typed is refused, Stet puts the reason after the label, inside
// the div.
pub view Field(label: Str, ...input) {<div><label>{label} <input .../></label></div>}
