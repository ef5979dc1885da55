// The first screen.
import ../../src/account
import ../../src/crew
import ./aboard { AboardPanel }
import ./layout { Shell }

view TonightScreen() at "/" in Shell {
  live shipmates = await Server.crew.list()
  live is_cook = await Server.account.is_cook()

  <title>"Tonight"</title>
  <h1>"What's for dinner?"</h1>
  <AboardPanel shipmates={@shipmates} is_cook={@is_cook}/>
}
