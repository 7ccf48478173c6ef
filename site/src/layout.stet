// What the screens share.
import avatar { Avatar }
import icons { Icon }
import router
import widgets/dialog
import widgets/menus
import widgets/toasts
import widgets/tooltips
import ../../src/account
import ./sign_in { SignInAgain }

// Goes around every screen.
pub view Layout(children: view()) {
  <title>"Same Day"</title>
  if Server.session_ended { <SignInAgain/> }

  // An invisible screen keeps its typing and its scroll position.
  <div class.signed-out={Server.session_ended}>
    children()
    <dialog.ConfirmDialog/>
    <toasts.ToastList/>
    <tooltips.Tooltips/>
  </div>

  // The last title wins, and the screen's may be private.
  if Server.session_ended { <title>"Sign in again"</title> }
}

// Goes around the screens that need no account.
pub view VisitorShell(children: view()) in Layout { <main class="flow narrow">children()</main> }

// Goes around the screens that need an account, but aren't about one season.
pub view Shell(children: view()) in Layout {
  live name = await Server.account.my_name()
  live is_manager = await Server.account.is_manager()

  <Frame name={@name} is_manager={@is_manager}>
    view links() {
      <NavLink href="/seasons"><Icon name={icons.calendar_days}/>"Seasons"</NavLink>
      if @is_manager {
        <NavLink href="/people"><Icon name={icons.users}/>"People"</NavLink>
      }
    }
    <main class="flow narrow">children()</main>
  </Frame>
}

// The bar along the top, for someone who is signed in.
pub view Frame(name: Str, is_manager: Bool, links: view(), children: view()) {
  // Shows what the others have done meanwhile.
  task live { await Server.follow_changes() }

  <div class="shell">
    <header>
      <a class="brand" href="/"><Icon name={icons.wheat}/>"Same Day"</a>
      <nav>links()</nav>
      <div class="row">
        <menus.Menu class="ghost" aria-label="Menu for {name}">
          view label() {
            <Avatar name={name}/>
            <span class="wide-only">{name}</span>
          }
          <menus.MenuLink href="/seasons">"All seasons"</menus.MenuLink>
          if is_manager { <menus.MenuLink href="/people">"People"</menus.MenuLink> }
          <menus.MenuLink href="/account">"Your account"</menus.MenuLink>
          <menus.MenuItem on.click={Server.sign_out("/")}>"Sign out"</menus.MenuItem>
        </menus.Menu>
      </div>
    </header>
    children()
  </div>
}

// With `has_subpages`, it's also marked as current on the screens under its address.
pub view NavLink(href: Href, has_subpages: Bool = false, children: view()) {
  live path = "/{router.segments().join("/")}"
  live is_current = @path == "{href}" or (has_subpages and @path.starts_with("{href}/"))

  <a href={href} aria-current={if @is_current { "page" }}>
    children()
  </a>
}

// An input and its label. If what's typed is refused, Stet puts the reason after the label, inside
// the div.
pub view Field(label: Str, hint: Str = "", ...input) {
  <div class="field">
    <label>{label} <input .../></label>
    if not hint.is_empty() {
      <small class="muted">{hint}</small>
    }
  </div>
}

// The end of a form in a dialog.
pub view FormButtons(accept: Str, on.cancel) {
  <footer>
    <button type="button" on.click={on.cancel()}>"Cancel"</button>
    <button class="primary">{accept}</button>
  </footer>
}
