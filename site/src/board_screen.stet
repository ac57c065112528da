// The first screen, which everyone sees.
import ./layout { Shell }

view BoardScreen() at "/" in Shell {
  <title>"Board"</title>
  <h1>"Board"</h1>
  <p class="empty">"There are no bundles on the floor."</p>
}
