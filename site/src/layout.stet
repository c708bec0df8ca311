// The frames that go around the screens.
import icons { Icon }
import locale
import router
import time
import widgets/dialog
import widgets/toasts
import ../../share/book { Book }
import ../../src/account
import ./sign_in { SignInAgain }

// Goes around every screen, including the sign-in form.
pub view Layout(children: view()) {
  <title>"Correspondence Book"</title>
  if Server.session_ended { <SignInAgain/> }

  // An invisible screen keeps its typing and its scroll position.
  <div class.signed-out={Server.session_ended}>children()</div>
  <dialog.ConfirmDialog/>
  <toasts.ToastList/>

  // The last title wins, and the screen's may be private.
  if Server.session_ended { <title>"Sign in again"</title> }
}

// Goes around the screens that need no account.
pub view Narrow(children: view()) in Layout { <main class="flow narrow">children()</main> }

// Goes around the screens that need an account.
pub view Shell(children: view()) in Layout {
  live me = await Server.account.me()

  // Shows what the others in the office have done meanwhile.
  task live { await Server.follow_changes() }

  <div class="shell">
    <header>
      <a class="brand" href="/"><Icon name={icons.route}/>"Correspondence Book"</a>
      <nav>
        <a href="/" aria-current={current("collections")}>
          <Icon name={icons.book_open}/>"Collections"
        </a>
        <a href="/next" aria-current={current("next")}><Icon name={icons.send}/>"Write next"</a>
        <a href="/bring-home" aria-current={current("bring-home")}>
          <Icon name={icons.house}/>"Bring home"
        </a>
        <a href="/institutions" aria-current={current("institutions")}>
          <Icon name={icons.landmark}/>"Institutions"
        </a>
        if @me.is_officer {
          <a href="/people" aria-current={current("people")}><Icon name={icons.users}/>"People"</a>
        }
      </nav>
      <div class="row">
        <a class="button ghost" href="/account" title="Your account">
          <Icon name={icons.circle_user}/>
          <span class="wide-only">{@me.name}</span>
        </a>
        <button class="ghost" on.click={Server.sign_out("/")}>"Sign out"</button>
      </div>
    </header>
    <main class="flow">children()</main>
  </div>
}

// Spares a researcher from filling in a form that the server would refuse.
pub view OfficersOnly(children: view()) in Shell {
  live me = await Server.account.me()

  if @me.is_officer {
    children()
  } else {
    <h1>"Only the preservation officer can do this."</h1>
  }
}

// Gives a link's `aria-current`, from the first part of the addresses that it leads to.
fn current(section: Str) -> Literal? {
  if (router.segments().first() else "collections") == section { "page" } else { none }
}

pub view BackToCollection(book: Book) {
  <a class="back" href="/collections/{book.id}">
    <Icon name={icons.arrow_left}/>{book.origin.title}
  </a>
}

pub fn today() -> time.Date {
  now = Clock.now()
  locale.local_date(now) else time.date(now)
}

// An input and its label. If what's typed is refused, Stet puts the reason after the label, inside
// the div. The aria-label keeps a hint from being read as part of the input's name.
pub view Field(label: Str, hint: Str = "", ...input) {
  <div>
    <label>
      {label}
      <input aria-label={if not hint.is_empty() { label }} .../>
      if not hint.is_empty() { <small>{hint}</small> }
    </label>
  </div>
}

// The same for a longer text, which always has a hint.
pub view LongField(label: Str, hint: Str, ...textarea) {
  <div>
    <label>{label} <textarea aria-label={label} ...></textarea> <small>{hint}</small></label>
  </div>
}
