// The frames that go around the screens.
import avatar { Avatar }
import drafts
import icons { Icon }
import router
import widgets/dialog
import widgets/toasts
import ../../src/account
import ../../src/review
import ./sign_in { SignInAgain }

// Goes around every screen.
pub view Layout(children: view()) {
  <title>"When Artworks Become Free"</title>
  if Server.session_ended { <SignInAgain/> }

  // An invisible screen keeps its typing and its scroll position.
  <div class.signed-out={Server.session_ended}>
    children()
    <dialog.ConfirmDialog/>
    <toasts.ToastList/>
  </div>

  // The last title wins, and the screen's may be private.
  if Server.session_ended { <title>"Sign in again"</title> }
}

// Goes around the screens that anyone may see.
pub view Public(children: view()) in Layout {
  <PublicFrame>children()</PublicFrame>
}

// The same, for a short form or a message.
pub view Lobby(children: view()) in Layout {
  <PublicFrame is_narrow={true}>children()</PublicFrame>
}

pub view PublicFrame(is_narrow: Bool = false, children: view()) {
  <div class="shell">
    <header><Brand/><a class="button ghost end" href="/calendar">"For staff"</a></header>
    <main class="flow" class.narrow={is_narrow}>children()</main>
  </div>
}

// Goes around the screens that need an account.
pub view Office(children: view()) in Layout {
  live me = await Server.account.me()
  live waiting = await Server.review.count()

  task live { await Server.follow_changes() }

  <div class="shell side">
    <header>
      <Brand/>
      <nav>
        <NavLink section="calendar"><Icon name={icons.calendar_range}/>"Calendar"</NavLink>
        <NavLink section="works"><Icon name={icons.frame}/>"Works"</NavLink>
        <NavLink section="makers"><Icon name={icons.palette}/>"Makers"</NavLink>
        <NavLink section="research"><Icon name={icons.hourglass}/>"Research"</NavLink>
        <NavLink section="review">
          <Icon name={icons.stamp}/>"Review"
          if @waiting > 0 {
            <span class="badge warning end wide-only">"{@waiting}"</span>
          }
        </NavLink>
        <NavLink section="term"><Icon name={icons.scale}/>"Term"</NavLink>
        <NavLink section="activity"><Icon name={icons.scroll_text}/>"Activity"</NavLink>
        if @me.role is :admin {
          <NavLink section="people"><Icon name={icons.users}/>"People"</NavLink>
        }
      </nav>
      <a class="me" href="/account" aria-label="Your account">
        <Avatar name={@me.name}/>
        <span class="wide-only">{@me.name}<small>{@me.role.title}</small></span>
      </a>
    </header>
    <main class="flow">
      children()
      <drafts.UnsavedDrafts/>
    </main>
  </div>
}

view NavLink(section: Str, children: view()) {
  <a href="/{section}" aria-current={if router.segments().first() == section { "page" }}>
    children()
  </a>
}

view Brand() {
  <a class="brand" href="/"><Icon name={icons.sunrise}/>"Becoming Free"</a>
}

// An input and its label. If what's typed is refused, Stet puts the reason after the label, inside
// the div.
pub view Field(label: Str, hint: Str = "", ...input) {
  <div class="field">
    <label>{label} <input .../></label>
    if not hint.is_empty() { <small class="muted">{hint}</small> }
  </div>
}
