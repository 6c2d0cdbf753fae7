// The tally at the far shore, and the choice of the next rival.
import widgets/dialog
import ./game
import ./rules/race { Race, Side }
import ./rules/rival { Skill }
import ./sheets
import ./starting { NewRace, NewVoyage }

pub fn verdict(winner: Side?, rival: Skill) -> Text {
  match winner {
    some(:player) => "You win!"
    some(:rival) => "The {rival.label.lower_ascii()} wins"
    none => "It's a tie"
  }
}

pub fn clock_time(seconds: F64) -> Text {
  whole = seconds.floor().to_int_clamped()
  "{whole / 60}:{(whole % 60).zero_pad(2)}"
}

pub view Results(on.close) {
  <dialog.AlertDialog aria-label="Results" on.close={on.close()}>
    <fieldset class="stack" disabled={sheets.are_results_unready}>
      <Outcome race={game.race} rival={game.skill}/>
      <NewRace/>
      <NewVoyage/>
    </fieldset>
  </dialog.AlertDialog>
}

view Outcome(race: Race, rival: Skill) {
  <h2 tabindex="-1" autofocus>{verdict(race.winner(), rival)}</h2>
  <p class="time">"The race took {clock_time(race.seconds)}."</p>
  if Side.all.all(side => race.is_first_home(side)) {
    <p class="dead-heat">"A dead heat! Both rafts were first home."</p>
  }
  <div class="tallies">
    <Tally race={race} side={:player} name="You"/>
    <Tally race={race} side={:rival} name={rival.label}/>
  </div>
}

view Tally(race: Race, side: Side, name: Str) {
  <dl class="tally {side.name}">
    <div class="total"><dt>{name}</dt><dd>"{race.score(side)}"</dd></div>
    for at, island in race.course.islands key at {
      <div><dt>{island.name}</dt><dd>"{race.racer(side).points_at(at)}"</dd></div>
    }
    <div><dt>"First home"</dt><dd>"{race.prize(side)}"</dd></div>
  </dl>
}
