// What the screens share.
import avatar { Avatar }
import icons { Icon }
import router
import widgets/dialog
import widgets/toasts
import ../../src/account
import ./sign_in { SignInAgain }

// Goes around every screen, including those that a visitor may see.
pub view Layout(children: view()) {
  <title>"Quota Office"</title>
  if Server.session_ended { <SignInAgain/> }

  // An invisible screen keeps its typing and its scroll position.
  <div class.signed-out={Server.session_ended}>children()</div>
  <dialog.ConfirmDialog/>
  <toasts.ToastList/>

  // The last title wins, and the screen's may be private.
  if Server.session_ended { <title>"Sign in again"</title> }
}

// Goes around the screens that need an account.
pub view Shell(children: view()) in Layout {
  live name = await Server.account.my_name()
  live is_office = await Server.account.is_staff()
  live section = router.segments().first() else "lists"

  task live { await Server.follow_changes() }

  <div class="shell">
    <header>
      <a class="brand" href="/"><Icon name={icons.fish}/>"Quota Office"</a>
      <nav>
        <a href="/" aria-current={if @section == "lists" { "page" }}>
          <Icon name={icons.scroll_text}/>
          "Lists"
        </a>
        if @is_office {
          <a href="/owners" aria-current={if @section == "owners" { "page" }}>
            <Icon name={icons.ship}/>
            "Owners"
          </a>
          <a href="/people" aria-current={if @section == "people" { "page" }}>
            <Icon name={icons.users}/>
            "People"
          </a>
        }
      </nav>
      <div class="row end">
        <a class="account-link" href="/account" aria-label="Your account">
          <Avatar name={@name}/>
          <span class="wide-only">{@name}</span>
        </a>
        <button class="ghost small" on.click={Server.sign_out("/")}>"Sign out"</button>
      </div>
    </header>
    <main class="flow">children()</main>
  </div>
}

// Goes around the small screens that a visitor may see.
pub view Lobby(children: view()) in Layout { <main class="flow narrow">children()</main> }

// An input and its label. If what's typed is refused, Stet puts the reason after the label, inside
// the div.
pub view Field(label: Str, hint: Str = "", ...input) {
  <div>
    <label>{label} <input .../></label>
    if not hint.is_empty() { <small class="muted">{hint}</small> }
  </div>
}

// A dialog that takes a long text. A click outside does nothing, and Escape asks first once
// anything has been typed.
pub view LongTextDialog(label: Str, on.close, children: view()) {
  var has_typing = false

  action leave() {
    skip if running

    if not @has_typing
        or await dialog.confirm(
          "Discard what you've typed?",
          accept: "Discard",
          decline: "Keep typing",
          is_destructive: true,
        ) {
      await on.close()
    }
  }

  <dialog.AlertDialog
    class="roomy"
    aria-label={label}
    on.input={@has_typing = true}
    on.close={leave()}
  >
    children()
  </dialog.AlertDialog>
}

// The end of a form that's in a dialog.
pub view DialogButtons(accept: Str, on.cancel) {
  <footer>
    <button class="primary">{accept}</button>
    <button type="button" on.click={on.cancel()}>"Cancel"</button>
  </footer>
}
