// What the screens share.
import avatar { Avatar }
import icons { Icon }
import router
import widgets/dialog
import widgets/toasts
import ../../src/account
import ./sign_in { SignInAgain }

// Goes around every screen.
view Layout(children: view()) {
  <title>"Parts That Make a Set"</title>
  if Server.session_ended { <SignInAgain/> }

  // An invisible screen keeps its typing and its scroll position.
  <div class.signed-out={Server.session_ended}>children()</div>

  // The last title wins, and the screen's may be private.
  if Server.session_ended { <title>"Sign in again"</title> }
}

// Goes around the screens that need no account.
pub view Entrance(children: view()) in Layout { <Doorway>children()</Doorway> }

pub view Doorway(children: view()) {
  <main class="flow narrow entrance">
    <p class="wordmark"><Icon name={icons.scissors}/>"Parts That Make a Set"</p>
    children()
  </main>
}

// Goes around the screens that need an account.
pub view Shell(children: view()) in Layout {
  live name = await Server.account.my_name()
  live is_supervisor = await Server.account.is_supervisor()

  // Shows what the rest of the floor does, as they do it.
  task live { await Server.follow_changes() }

  <div class="shell">
    <header>
      <a class="brand" href="/" aria-label="Parts That Make a Set">
        <Icon name={icons.scissors}/><span>"Parts That Make a Set"</span>
      </a>
      <nav>
        <NavLink to="/"><Icon name={icons.layout_grid}/>"Board"</NavLink>
        <NavLink to="/sewing"><Icon name={icons.spool}/>"My sewing"</NavLink>
        <NavLink to="/orders"><Icon name={icons.clipboard_list}/>"Orders"</NavLink>
        if @is_supervisor {
          <NavLink to="/bundles"><Icon name={icons.layers}/>"Bundles"</NavLink>
          <NavLink to="/releases"><Icon name={icons.package_check}/>"Releases"</NavLink>
          <NavLink to="/lots"><Icon name={icons.droplets}/>"Dye lots"</NavLink>
          <NavLink to="/people"><Icon name={icons.users}/>"People"</NavLink>
        }
      </nav>
      <div class="row">
        <a class="row account" href="/account" aria-label="Your account">
          <Avatar name={@name}/>
          <span>{@name}</span>
        </a>
        <button class="ghost small" on.click={Server.sign_out("/")}>"Sign out"</button>
      </div>
    </header>
    <main class="flow">children()</main>
  </div>
  <dialog.ConfirmDialog/>
  <toasts.ToastList/>
}

view NavLink(to: Href, children: view()) {
  // A size's screen is part of the board.
  live section = router.segments().first() else ""
  live is_current = "{to}" == "/{if @section == "sets" { "" } else { @section }}"

  <a href={to} aria-current={if @is_current { "page" }}>
    children()
  </a>
}

// An input and its label. If what's typed is refused, Stet puts the reason after the label, inside
// the div.
pub view Field(label: Str, ...input) {<div><label>{label} <input .../></label></div>}
