// A voyage between its legs: the results so far, and what the next leg holds.
import widgets/dialog
import ./game
import ./keeping
import ./outings
import ./picture/creatures { Creature }
import ./results { clock_time, verdict }
import ./rules/course { Course }
import ./rules/legs { leg_count, leg_of }
import ./rules/race { Side }
import ./rules/rival { Skill }
import ./rules/scorecard { Scorecard }
import ./sheets
import ./starting { NewRace, NewVoyage }

pub view Logbook(on.close) {
  voyage = game.voyage else return
  finished = voyage.finished_legs(game.race)

  <dialog.AlertDialog class="logbook" aria-label="Voyage {voyage.number}" on.close={on.close()}>
    <fieldset class="stack" disabled={sheets.are_results_unready}>
      <hgroup>
        <p>"Voyage {voyage.number}, against the {game.skill.label.lower_ascii()}"</p>
        <h2 tabindex="-1" autofocus>
          if voyage.is_over(game.race) {
            {verdict(voyage.winner(game.race), game.skill)}
          } else {
            "Before leg {finished.size + 1} of {leg_count}"
          }
        </h2>
      </hgroup>
      if not finished.is_empty() { <Scorecards legs={finished} rival={game.skill}/> }
      if not voyage.is_over(game.race) {
        if keeping.has_failed {
          <p class="warning unsaved">
            "The voyage couldn't be saved. It still plays, but a reload won't come back to this point."
          </p>
        }
        <Briefing course={leg_of(voyage.number, finished.size).course}/>
        if finished.is_empty() {
          <button class="primary onward" on.click={on.close()}>"To the raft"</button>
        } else {
          <button class="primary onward" on.click={outings.sail_on()}>"Sail on"</button>
        }
      }
      <details open={voyage.is_over(game.race)}>
        <summary>"Another race or voyage"</summary>
        <div class="stack"><NewRace/><NewVoyage/></div>
      </details>
    </fieldset>
  </dialog.AlertDialog>
}

view Scorecards(legs: [Scorecard], rival: Skill) {
  <table>
    <thead>
      <tr>
        <th>"Leg"</th>
        <th>"Time"</th>
        <th>"First home"</th>
        <th class="player">"You"</th>
        <th class="rival">{rival.label}</th>
      </tr>
    </thead>
    <tbody>
      for at, leg in legs key at {
        <tr>
          <th scope="row">"{at + 1}"</th>
          <td>{clock_time(leg.seconds)}</td>
          <td>
            if not leg.rival.is_first_home {
              "You"
            } else if leg.player.is_first_home {
              "Dead heat"
            } else {
              {rival.label}
            }
          </td>
          for side in Side.all { <td class="{side.name}">"{leg.score(side)}"</td> }
        </tr>
      }
    </tbody>
    <tfoot>
      <tr>
        <th scope="row" colspan="3">"Total"</th>
        for side in Side.all {
          <td class="{side.name}">"{legs.sum(leg => leg.score(side))}"</td>
        }
      </tr>
    </tfoot>
  </table>
}

view Briefing(course: Course) {
  <h3>"Islands ahead, where the first to land takes the wish"</h3>
  <ol class="harbors">
    for at, island in course.islands key at {
      <li>
        <span><b>{island.name}</b> " " <small>"at {island.distance.to_fixed(0)} m"</small></span>
        for wish in island.wishes key wish.species {
          <span class="wanted">
            <svg viewBox="-36 -30 70 56" role="img" aria-label={wish.species.name}>
              <Creature species={wish.species}/>
            </svg>
            " +{wish.points}"
          </span>
        }
      </li>
    }
  </ol>
  <h3>"Weather, which then comes round again"</h3>
  <ol class="spells">
    for at, spell in course.forecast.spells key at {
      <li class="{spell.weather.name}" style.flex-grow={spell.seconds}>
        {spell.weather.name} " " <span>"{spell.seconds.to_fixed(0)} s"</span>
      </li>
    }
  </ol>
}
