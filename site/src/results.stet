// The tally at the far shore, and the choice of the next rival.
import widgets/dialog
import ./game
import ./rules/race { Race, Side }
import ./rules/rival { Skill }

fn verdict(race: Race, rival: Skill) -> Text {
  match race.winner() {
    some(:player) => "You win!"
    some(:rival) => "The {rival.label.lower_ascii()} wins"
    none => "It's a tie"
  }
}

pub view Results(on.close) {
  <dialog.AlertDialog aria-label="Results" on.close={on.close()}>
    <div class="stack">
      <Outcome race={game.race} rival={game.skill}/>
      <NewRace/>
    </div>
  </dialog.AlertDialog>
}

view Outcome(race: Race, rival: Skill) {
  <h2 tabindex="-1" autofocus>{verdict(race, rival)}</h2>
  if Side.all.all(side => race.is_first_home(side)) {
    <p class="dead-heat">"A dead heat! Both rafts were first home."</p>
  }
  <div class="tallies">
    <Tally race={race} side={:player} name="You"/>
    <Tally race={race} side={:rival} name={rival.label}/>
  </div>
}

view Tally(race: Race, side: Side, name: Str) {
  <dl class="tally {side.name}">
    <div class="total"><dt>{name}</dt><dd>"{race.score(side)}"</dd></div>
    for at, island in race.course.islands key at {
      <div><dt>{island.name}</dt><dd>"{race.racer(side).points_at(at)}"</dd></div>
    }
    <div><dt>"First home"</dt><dd>"{race.prize(side)}"</dd></div>
  </dl>
}

table difficulty(skill: Skill) -> Str {
  :dawdler  => "gentle"
  :deckhand => "steady"
  :old_salt => "fierce"
}

pub view NewRace() {
  <h3>"Start a new race against"</h3>
  <div class="rivals">
    for skill in Skill.all {
      <button class.primary={skill == game.skill} on.click={game.challenge(skill)}>
        {skill.label} " " <i>"({difficulty(skill)})"</i>
      </button>
    }
  </div>
}
