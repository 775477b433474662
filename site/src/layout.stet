// The frames that go around the screens.
import icons { Icon }
import page
import router
import widgets/dialog
import widgets/toasts
import ../../src/account
import ./sign_in { SignInAgain }

// Goes around every screen, including the sign-in form.
pub view Layout(children: view()) {
  <title>"No Rivals in the Thread"</title>
  if Server.session_ended { <SignInAgain/> }

  // An invisible screen keeps its typing and its scroll position.
  <div class.signed-out={Server.session_ended}>children()</div>
  <dialog.ConfirmDialog/>
  <toasts.ToastList/>

  // The last title wins, and the screen's may be private.
  if Server.session_ended { <title>"Sign in again"</title> }
}

// Goes around the screens that a visitor can use.
pub view Plain(children: view()) in Layout {
  <main class="flow narrow lone-form">
    <p class="brand"><Icon name={icons.hammer}/>" No Rivals in the Thread"</p>
    children()
  </main>
}

// Goes around the screens that need an account.
pub view Shell(children: view()) in Layout {
  live me = await Server.account.me()

  task live { await Server.follow_changes() }

  <div class="shell">
    <header class="dark">
      <a class="brand" href="/"><Icon name={icons.hammer}/>"No Rivals"</a>
      <nav>
        <a href="/" aria-current={current("threads")}>
          <Icon name={icons.messages_square}/>"Threads"
        </a>
        if @me.is_coordinator {
          <a href="/exclusions" aria-current={current("exclusions")}>
            <Icon name={icons.door_closed_locked}/>"Exclusions"
          </a>
          <a href="/stores" aria-current={current("stores")}><Icon name={icons.store}/>"Stores"</a>
          <a href="/rivalries" aria-current={current("rivalries")}>
            <Icon name={icons.fence}/>"Rivalries"
          </a>
          <a href="/people" aria-current={current("people")}><Icon name={icons.users}/>"People"</a>
        } else {
          <a href="/account" aria-current={current("account")}>
            <Icon name={icons.user}/>"Account"
          </a>
        }
      </nav>
      <div class="row">
        <a class="whoami" href="/account">
          {@me.name}
          if @me.shop_name is some(shop_name) { <span class="wide-only">" · {shop_name}"</span> }
        </a>
        <button class="ghost small" on.click={Server.sign_out("/")}>"Sign out"</button>
      </div>
    </header>
    <main class="flow">children()</main>
  </div>
}

// Gives the `aria-current` of the link to one part of the site.
fn current(section: Str) -> Literal? {
  if (router.segments().first() else "threads") == section { "page" } else { none }
}

// Whether any of an element can be seen, clear of the shell's bars. A phone's nav is at the bottom.
pub fn is_on_screen(selector: Str) -> Bool {
  box = page.rect(selector) else return false
  bar = page.rect(".shell > header") else return false
  nav = page.rect(".shell > header nav") else return false
  top = bar.y + bar.height
  bottom = if nav.y > top { nav.y } else { F64(Window.size().1) }
  Window.is_visible() and box.y + box.height > max(top, 0.0) and box.y < bottom
}

// An input and its label. If what's typed is refused, Stet puts the reason after the label, inside
// the div.
pub view Field(label: Str, ...input) {<div><label>{label} <input .../></label></div>}
