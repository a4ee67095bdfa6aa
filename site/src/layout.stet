// What the screens share.
import avatar { Avatar }
import icons { Icon }
import router
import widgets/toasts
import ../../src/account
import ../../src/inbox
import ./sign_in { SignInAgain }

// Goes around every screen.
pub view Layout(children: view()) {
  <title>"Unused Water Rights"</title>
  if Server.session_ended { <SignInAgain/> }

  // An invisible screen keeps its typing and its scroll position.
  <div class.signed-out={Server.session_ended}>children()</div>

  // The last title wins, and the screen's may be private.
  if Server.session_ended { <title>"Sign in again"</title> }
}

// Frames the forms for signing in and for choosing a password.
pub view Doorway(children: view()) {
  <div class="doorway">
    <aside>
      <Icon name={icons.waves}/>
      <strong>"Unused Water Rights"</strong>
      <p>
        "Water that goes unused for five years running can be reclaimed. See how much of your permit is lapsing, and how much use this year would save it."
      </p>
    </aside>
    <main class="stack">children()</main>
  </div>
}

// Goes around the screens that need an account.
pub view Shell(children: view()) in Layout {
  live name = await Server.account.my_name()
  live is_officer = await Server.account.is_officer()
  live waiting = await Server.inbox.count()
  live section = router.segments().first() else "permits"

  // Shows what other people have done meanwhile.
  task live { await Server.follow_changes() }

  <div class="shell">
    <header>
      <a class="brand" href="/"><Icon name={icons.waves}/>"Unused Water Rights"</a>
      <nav>
        <a href="/" aria-current={if @section == "permits" { "page" }}>
          <Icon name={icons.droplets}/>
          "Permits"
        </a>
        if @is_officer { <OfficerLinks section={@section} waiting={@waiting}/> }
        <a href="/guide" aria-current={if @section == "guide" { "page" }}>
          <Icon name={icons.book_open}/>
          "Guide"
        </a>
      </nav>
      <div class="row">
        <a class="me" href="/account" aria-label="Your account">
          <Avatar name={@name}/>
          <span class="wide-only">{@name}</span>
        </a>
        <button class="ghost" on.click={Server.sign_out("/")}>"Sign out"</button>
      </div>
    </header>
    <main class="flow">children()</main>
  </div>
  <toasts.ToastList/>
}

view OfficerLinks(section: Str, waiting: Int) {
  <a href="/requests" aria-current={if section == "requests" { "page" }}>
    <Icon name={icons.inbox}/>
    "Requests"
    if waiting > 0 { <span class="badge warning">"{waiting}"</span> }
  </a>
  <a href="/notices" aria-current={if section == "notices" { "page" }}>
    <Icon name={icons.mail_warning}/>
    "Notices"
  </a>
  <a href="/drought" aria-current={if section == "drought" { "page" }}>
    <Icon name={icons.sun}/>
    "Drought"
  </a>
  <a href="/people" aria-current={if section == "people" { "page" }}>
    <Icon name={icons.users}/>
    "People"
  </a>
}

// An input and its label. If what's typed is refused, Stet puts the reason after the label, inside
// the div.
pub view Field(label: Str, ...input) {<div><label>{label} <input .../></label></div>}
