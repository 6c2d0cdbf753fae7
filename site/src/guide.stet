// The field guide, which explains the game and pauses it.
import widgets/dialog
import ./advice { use_of }
import ./picture/creatures { Creature }
import ./rules/course { first_prize }
import ./rules/racer { eddy_seconds }
import ./rules/species { Species }
import ./starting { NewRace, NewVoyage, VoyageRules }

pub view Guide(on.close) {
  <dialog.Dialog class="guide" aria-label="Field guide" on.close={on.close()}>
    <div class="stack">
      <div class="row">
        <h2>"A field guide"</h2>
        <button class="end" on.click={on.close()}>"Back to the raft"</button>
      </div>
      <p>
        "Waves lift the floats, and the floats rock the end stones. A stone's color shows what reaches it: "
        <b class="rocking">"teal"</b> " rocks, " <b class="ahead">"gold"</b> " turns forward and "
        <b class="astern">"violet"</b> " turns backward."
      </p>
      <ul>
        for species in Species.all {
          <li>
            <svg viewBox="-36 -30 70 56" aria-hidden="true"><Creature species={species}/></svg>
            <span>{use_of(species)} " " <i>"Weighs {species.weight}."</i></span>
          </li>
        }
      </ul>
      <p>
        "A paddle pushes only while one of its shells is in the water, where it makes a splash. "
        "On a small stone it's in high gear, for long swell. On a big stone it's in low gear, for short chop. "
        "One stiff paddle holds back everything on its float."
      </p>
      <p>
        "A part won't go in if it would close a loop, whether its stones are moving or still, or if it would join the two floats. "
        "The parts that it would jam with are outlined in red."
      </p>
      <p>
        "The passenger that you last threw overboard circles in the eddy for {eddy_seconds.to_fixed(0)} seconds. "
        "The “Fish out” button, or the F key, returns it to where you picked it up, or leaves it idle if it can't go there. "
        "A second throw loses the first for good, and a landing can't be taken back."
      </p>
      <p>
        "Islands pay for the creatures that they wish for. The first raft home gets {first_prize} more points and ends the race, and the higher score wins. "
        "In a dead heat, both get the {first_prize}."
      </p>
      <VoyageRules/>
      <NewRace/>
      <NewVoyage/>
    </div>
  </dialog.Dialog>
}
