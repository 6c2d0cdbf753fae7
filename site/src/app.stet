import ./game
import ./hand
import ./results { Results }
import ./scene { Scene }
import ./scoreboard { Scoreboard }

view Page() {
  <main class="light" on.keydown.escape={hand.put_back()}>
    <Scene/>
    <Scoreboard/>
    if game.sheet is some(:results) { <Results on.close={game.close_sheet()}/> }
  </main>
}
