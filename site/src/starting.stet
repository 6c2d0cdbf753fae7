// The choice of what to play next, and against whom.
import widgets/dialog
import ./game
import ./outings
import ./rules/legs { VoyageNumber }
import ./rules/rival { Skill }

table difficulty(skill: Skill) -> Str {
  :dawdler  => "gentle"
  :deckhand => "steady"
  :old_salt => "fierce"
}

pub view NewRace() {
  <h3>"Start a new race against"</h3>
  <div class="rivals">
    for skill in Skill.all {
      <button class.primary={skill == game.skill} on.click={outings.challenge(skill)}>
        {skill.label} " " <i>"({difficulty(skill)})"</i>
      </button>
    }
  </div>
}

fn parse_number(typed: Str) -> VoyageNumber? { VoyageNumber.of(try typed.trim().parse_digits(10)) }

pub view NewVoyage() {
  var typed = ""
  var against = game.skill
  var is_refused = false

  fn submit() {
    number = parse_number(@typed)
    @is_refused = number is none and not @typed.is_blank()
    if not @is_refused { outings.embark(@against, number) }
  }

  <h3>"Start a voyage of three legs"</h3>
  <form on.submit={submit()}>
    <label>
      "Voyage number"
      <input
        inputmode="numeric"
        autocomplete="off"
        placeholder="Draw one"
        aria-invalid={@is_refused}
        value={edit @typed}
      />
    </label>
    <label>
      "Rival"
      <select value={edit @against}>
        for skill in Skill.all {
          <option value={skill.name}>{skill.label}</option>
        }
      </select>
    </label>
    if @is_refused {
      <p class="danger" role="alert">"A voyage's number is a whole number from 1 to 9999."</p>
    }
    <button>"Start the voyage"</button>
  </form>
}

pub view VoyageRules() {
  <p>
    "A voyage is three legs of 800 m, and its number fixes their islands, weather and supply. "
    "Each wish goes to whoever lands first, or to both at the same instant. "
    "The first raft home on each leg gets 25, and the higher total wins. "
    "You sail on with the passengers and engine that you finished with, and can't rebuild between legs. "
    "After a reload, you can resume from the start of the leg."
  </p>
}

pub view VoyageDialog(on.close) {
  <dialog.Dialog aria-label="A new voyage" on.close={on.close()}>
    <div class="stack">
      <div class="row">
        <h2 tabindex="-1" autofocus>"A voyage"</h2>
        <button class="end" on.click={on.close()}>"Back to the raft"</button>
      </div>
      <VoyageRules/>
      <NewVoyage/>
    </div>
  </dialog.Dialog>
}
