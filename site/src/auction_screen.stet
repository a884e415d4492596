// The first screen, which shows the round that's under way.
import ./layout { Shell }

view AuctionScreen() at "/" in Shell {
  <main class="flow"><h1>"The server is still cold"</h1></main>
}
