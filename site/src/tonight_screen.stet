// The first screen.
import ./layout { Shell }

view TonightScreen() at "/" in Shell {
  <title>"Tonight"</title>
  <h1>"What's for dinner?"</h1>
}
