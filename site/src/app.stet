import widgets/dialog
import widgets/shortcuts
import ./clock
import ./coach { Coach }
import ./game
import ./guide { Guide }
import ./hand
import ./logbook { Logbook }
import ./outings
import ./presses
import ./results { Results }
import ./resuming { LostVoyage, ResumeOffer }
import ./rules/race { Race }
import ./rules/racer { Move }
import ./scene { Scene }
import ./scoreboard { Scoreboard }
import ./sheets
import ./starting { VoyageDialog }
import ./viewport

// No handler can move the rival's parts or the clock. Only the clock's own step does that.
claim never uses Race.play except [game.play, clock.step]
claim never uses Race.advance except [clock.step]

// The pixels that app.css needs between the header and the rafts for the offer of a voyage, the
// title and the subtitle. With less, the subtitle is hidden.
const title_room = 118

// A full raft has too many stops for Tab to reach the footer's button in time.
live commands: List<shortcuts.Command<Move>> = if not sheets.is_open
    and game.race.in_eddy(:player) is not none {
  [shortcuts.Command { id: Move.fish_out, label: "Fish out", keys: "f" }]
} else {
  []
}

view Page() {
  var listener = shortcuts.Listener()
  live is_under_way = game.race.phase is not :adrift
  live is_cramped = viewport.camera.headroom() < F64(viewport.frame.header_height() + title_room)

  <main
    class="light"
    on.mount={presses.listen_at_window()}
    on.keydown.escape={hand.put_back()}
    on.keydown={if @listener.press(event, @commands) is some(:fish_out) { hand.fish_out() }}
  >
    <Scene/>
    <div class="headroom" style.height="{viewport.camera.headroom()}px">
      if not @is_under_way and game.voyage is none {
        <button class="offer" on.click={sheets.open(:new_voyage)}>
          "Go on a voyage of three legs"
        </button>
      }
      <hgroup
        class.sr-only={@is_under_way}
        class.title={not @is_under_way}
        class.cramped={@is_cramped}
      >
        <h1>"The Passengers Are the Engine"</h1>
        <p>"Turn your hitchhikers into a wave-driven machine, and race the other raft west."</p>
      </hgroup>
      <Scoreboard/>
    </div>
    <Coach/>
    match sheets.current {
      some(:guide) => <Guide on.close={sheets.close()}/>
      some(:new_voyage) => <VoyageDialog on.close={sheets.close()}/>
      some(:results(_)) => if game.voyage is none {
        <Results on.close={sheets.close()}/>
      } else {
        <Logbook key={outings.voyages_begun} on.close={sheets.close()}/>
      }
      some(:resume_offer) => <ResumeOffer/>
      some(:lost_voyage) => <LostVoyage on.close={sheets.close()}/>
      none => {}
    }
    <dialog.ConfirmDialog/>
  </main>
}
