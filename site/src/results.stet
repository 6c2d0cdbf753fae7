// The tally at the far shore, and the choice of the next rival.
import widgets/dialog
import ./game
import ./rules/course { Island }
import ./rules/race { Side }
import ./rules/rival { Skill }

fn verdict() -> Text {
  match game.race.winner() {
    some(:player) => "You win!"
    some(:rival) => "The {game.skill.label.lower_ascii()} wins"
    none => "It's a tie"
  }
}

pub view Results(on.close) {
  <dialog.AlertDialog aria-label="Results" on.close={on.close()}>
    <div class="stack">
      <h2 tabindex="-1" autofocus>{verdict()}</h2>
      <div class="tallies">
        <Tally side={:player} name="You"/>
        <Tally side={:rival} name={game.skill.label}/>
      </div>
      <NewRace/>
    </div>
  </dialog.AlertDialog>
}

view Tally(side: Side, name: Str) {
  <dl class="tally {side.name}">
    <div class="total"><dt>{name}</dt><dd>"{game.race.score(side)}"</dd></div>
    for island in Island.all {
      <div><dt>{island.label}</dt><dd>"{game.race.racer(side).points_at(island)}"</dd></div>
    }
    <div><dt>"First home"</dt><dd>"{game.race.prize(side)}"</dd></div>
  </dl>
}

table difficulty(skill: Skill) -> Str {
  :dawdler  => "gentle"
  :deckhand => "steady"
  :old_salt => "fierce"
}

pub view NewRace() {
  <h3>"Start a new race against"</h3>
  <div class="rivals">
    for skill in Skill.all {
      <button class.primary={skill == game.skill} on.click={game.start_over(skill)}>
        {skill.label} " " <i>"({difficulty(skill)})"</i>
      </button>
    }
  </div>
}
