// What the screens share.
import avatar { Avatar }
import icons { Icon }
import router
import widgets/dialog
import widgets/toasts
import ../../share/names { plain, shown }
import ./sign_in { SignInAgain }
import ../../src/account
import ../../src/board

pub const app_name = "A Friend and a Stranger"

// Goes around every screen.
pub view Layout(children: view()) {
  <title>{app_name}</title>
  if Server.session_ended { <SignInAgain/> }

  // An invisible screen keeps its typing and its scroll position.
  <div class.signed-out={Server.session_ended}>children()</div>
  <dialog.ConfirmDialog/>
  <toasts.ToastList/>

  // The last title wins, and the screen's may be private.
  if Server.session_ended { <title>"Sign in again"</title> }
}

// Goes around the screens that need no account.
pub view Plain(children: view()) in Layout { <main class="flow narrow">children()</main> }

// Goes around the screens that need one.
pub view Shell(children: view()) in Layout {
  live name = await Server.account.my_name()
  live is_coordinator = await Server.account.is_coordinator()

  task live { await Server.follow_changes() }

  <div class="shell">
    <header>
      <a class="brand" href="/"><Icon name={icons.messages_square}/>{app_name}</a>
      if @is_coordinator { <CoordinatorNav/> }
      <div class="row end">
        <a class="own-account" href="/account" aria-label="Your account">
          <Avatar name={plain(@name)}/>
          <span class="wide-only">{shown(@name)}</span>
        </a>
        <button class="ghost" on.click={Server.sign_out("/")}>"Sign out"</button>
      </div>
    </header>
    <main class="flow" class.narrow={not @is_coordinator}>children()</main>
  </div>
}

view CoordinatorNav() {
  live ready_count = Server.board.ready_count()

  <nav>
    <NavLink to="matching"><Icon name={icons.shuffle}/>"Matching"</NavLink>
    <NavLink to="foursomes">
      <Icon name={icons.grid_2x2}/>
      "Foursomes"
      if @ready_count is some(count) and count > 0 {
        <span class="badge success" title="Ready to confirm">"{count}"</span>
      }
    </NavLink>
    <NavLink to="schedule"><Icon name={icons.calendar_days}/>"Schedule"</NavLink>
    <NavLink to="people"><Icon name={icons.users}/>"People"</NavLink>
  </nav>
}

view NavLink(to: Str, children: view()) {
  <a href="/{to}" aria-current={if router.segments().first() == to { "page" }}>
    children()
  </a>
}

// An input and its label. If what's typed is refused, Stet puts the reason after the label, inside
// the div.
pub view Field(label: Str, ...input) {<div><label>{label} <input .../></label></div>}
