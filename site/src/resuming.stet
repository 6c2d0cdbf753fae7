// What the page says when it opens and finds a saved voyage.
import widgets/dialog
import ./game
import ./outings
import ./rules/legs { leg_count }
import ./sheets

pub view ResumeOffer() {
  voyage = game.voyage else return

  <dialog.AlertDialog aria-label="An unfinished voyage" on.close={sheets.open_results()}>
    <div class="stack">
      <h2>"Voyage {voyage.number} is unfinished"</h2>
      <p>
        "It stands at {game.total(:player)} to {game.total(:rival)} against the {game.skill.label.lower_ascii()}, "
        "before leg {voyage.earlier.size + 1} of {leg_count}."
      </p>
      <div class="row">
        <button class="primary" on.click={sheets.open_results()}>"Resume the voyage"</button>
        <button on.click={outings.challenge(game.skill)}>"Play a single race"</button>
      </div>
    </div>
  </dialog.AlertDialog>
}

pub view LostVoyage(on.close) {
  <dialog.Dialog aria-label="A lost voyage" on.close={on.close()}>
    <div class="stack">
      <h2>"Your voyage couldn't be resumed"</h2>
      <p>"What was saved is unreadable or impossible, so here's a single race."</p>
      <button class="primary" on.click={on.close()}>"To the raft"</button>
    </div>
  </dialog.Dialog>
}
