// What the screens share.
import avatar { Avatar }
import icons { Icon }
import locale
import messages { translate }
import router
import widgets/dialog
import widgets/toasts
import ../../src/account { Profile }
import ../../src/matches
import ./idle
import ./sign_in { SignInAgain }
import ./words

// Why a screen is out of sight, behind a dialog.
type Covering = session_ended | left_unused

// Goes around every screen. A hotline's computers are shared, so nothing typed is stored on them.
pub view Layout(children: view()) {
  live covering: Covering? = if Server.session_ended {
    :session_ended
  } else if idle.is_hidden {
    :left_unused
  } else {
    none
  }

  <title>"Never Both Sides"</title>
  if @covering is some(covering) {
    match covering {
      :session_ended => <SignInAgain/>
      :left_unused => <idle.Cover/>
    }
  }

  // An invisible screen keeps its typing and its scroll position. One that has just woken hides as
  // a press begins, so that the press can't open a dialog over the cover, or land on its button.
  <div
    class.covered={@covering is not none}
    data-never-store=""
    role="presentation"
    on.pointerdown={_ = idle.hide_if_unused()}
    on.keydown={if idle.hide_if_unused() { event.prevent_default() }}
    on.click={idle.note_use()}
    on.input={idle.note_use()}
  >
    children()
  </div>

  // The last title wins, and the screen's may be private.
  if @covering is some(covering) { <title>{covering.title()}</title> }
}

fn Covering.title(self) -> Text {
  match self {
    :session_ended => translate("Sign in again")
    :left_unused => translate("Hidden screen")
  }
}

// Goes around the screens that need an account.
pub view Shell(children: view()) in Layout {
  live me = await Server.account.me()

  task live { await Server.follow_changes() }

  task watch_for_idleness { idle.start_watching() }

  <div class="shell side" on.input={idle.keep_signed_in()}>
    <header>
      <a class="brand" href="/"><Icon name={icons.scale}/>"Never Both Sides"</a>
      <Navigation me={@me}/>
      <div class="row account">
        <a href="/account" aria-label={translate("Your account")}>
          <Avatar name={@me.name}/>
          <span class="wide-only">{@me.name}<small>{words.role_name(@me.role)}</small></span>
        </a>
        <button
          class="ghost icon"
          aria-label={translate("Sign out")}
          title={translate("Sign out")}
          on.click={Server.sign_out("/")}
        >
          <Icon name={icons.log_out}/>
        </button>
      </div>
    </header>
    <main class="flow">children()</main>
  </div>
  <dialog.ConfirmDialog/>
  <toasts.ToastList/>
}

view Navigation(me: Profile) {
  live section = Text(router.segments().first() else "")

  <nav>
    <a href="/" aria-current={if @section == "" { "page" }}>
      <Icon name={icons.inbox}/>{translate("Desk")}
    </a>
    if me.duties.has(:answer_calls) {
      <a href="/new-call" aria-current={if @section == "new-call" { "page" }}>
        <Icon name={icons.phone_incoming}/>{translate("New call")}
      </a>
    }
    <a href="/cases" aria-current={if @section == "cases" { "page" }}>
      <Icon name={icons.folder_open}/>{translate("Cases")}
    </a>
    if me.duties.has(:coordinate) {
      <a href="/matches" aria-current={if @section == "matches" { "page" }}>
        <Icon name={icons.user_round_search}/>{translate("Matches")}<MatchCount/>
      </a>
      <a href="/people" aria-current={if @section == "people" { "page" }}>
        <Icon name={icons.users}/>{translate("Team")}
      </a>
    }
  </nav>
}

view MatchCount() {
  live waiting = Server.matches.count_to_review()

  if @waiting is some(count) and count > 0 { <span class="badge warning end">{count}</span> }
}

// Goes around a screen that someone can reach without signing in.
pub view Doorway(children: view()) {
  <main class="doorway">
    <div class="stack">
      <Icon name={icons.scale}/>
      <p class="name">"Never Both Sides"</p>
      <p>
        {translate(
          "The legal aid hotline's intake desk. Every caller gets an adviser who hasn't heard from the other side."
        )}
      </p>
    </div>
    <div class="stack">
      children()
      <p><LanguageLink/></p>
    </div>
  </main>
}

pub view LanguageLink() {
  if locale.language().starts_with("vi") {
    <a class="button ghost" href="?lang=en" lang="en"><Icon name={icons.languages}/>"English"</a>
  } else {
    <a class="button ghost" href="?lang=vi" lang="vi"><Icon name={icons.languages}/>"Tiếng Việt"</a>
  }
}

// An input and its label. If what's typed is refused, Stet puts the reason after the label, inside
// the div.
pub view Field(label: Str, ...input) {<div><label>{label} <input .../></label></div>}
