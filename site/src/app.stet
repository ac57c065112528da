// The page. Each screen is a view with an address, in one of the files that's imported here.
import calls { CallError }
import site
import ./layout { Doorway, Entrance }
import ./account_screen
import ./board_screen
import ./bundle_screen
import ./bundles_screen
import ./entry_screen
import ./kit_screen
import ./lots_screen
import ./order_forms
import ./order_screen
import ./orders_screen
import ./people_screen
import ./pick_list_screen
import ./releases_screen
import ./reset_screens
import ./sewing_screen
import ./sign_in { SignInForm }

const config = site.Config {}

// This takes a screen's place if there's no such address, or if a query that the screen awaits is
// refused.
view ErrorPage(error: CallError) at else in Entrance {
  // If a session has just ended, the layout is already offering a sign-in.
  if error.kind is :signed_out and not Server.session_ended {
    // This stands in for a screen whose Shell was refused, so it has no frame of its own.
    <Doorway><SignInForm/></Doorway>
  } else {
    <div class="empty">
      <h1>{error.message}</h1>
      <a href="/">"Go to the board"</a>
    </div>
  }
}
