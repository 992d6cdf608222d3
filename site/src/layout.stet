// What the screens share.
import avatar { Avatar }
import widgets/dialog
import ../../src/account
import ./action_bar { Toasts }
import ./sign_in { SignInAgain }

// Goes around every screen.
pub view Layout(children: view()) {
  <title>"One Line Around the Dots"</title>
  if Server.session_ended { <SignInAgain/> }

  // An invisible screen keeps its typing and its scroll position.
  <div class.signed-out={Server.session_ended}>children()</div>
  <dialog.ConfirmDialog/>
  <Toasts/>

  // The last title wins, and the screen's may be private.
  if Server.session_ended { <title>"Sign in again"</title> }
}

// Goes around the screens that need an account.
pub view Shell(children: view()) in Layout {
  live name = await Server.account.my_name()

  task live { await Server.follow_changes() }

  <div class="shell">
    <header>
      <a class="brand" href="/"><Logo/>"One Line"</a>
      <div class="row end">
        <a class="account-link" href="/account" aria-label="Your account">
          <Avatar name={@name}/>
          <span class="wide-only">{@name}</span>
        </a>
        <button class="ghost" on.click={Server.sign_out("/")}>"Sign out"</button>
      </div>
    </header>
    children()
  </div>
}

// The smallest kolam: a figure of eight round two dots.
view Logo() {
  <svg class="logo" viewBox="-19 -10 38 20" aria-hidden="true">
    <path d="M-5 -5L5 5A7.07 7.07 0 1 0 5 -5L-5 5A7.07 7.07 0 1 1 -5 -5Z" stroke-width="2.4"/>
    <path d="M-10 0h0M10 0h0" stroke-width="4.5"/>
  </svg>
}

// Goes around the screens about accounts, which are mostly a form.
pub view Narrow(children: view()) in Layout {
  <main class="flow narrow">children()</main>
}

// An input and its label. If what's typed is refused, Stet puts the reason after the label, inside
// the div.
pub view Field(label: Str, ...input) {<div><label>{label} <input .../></label></div>}
