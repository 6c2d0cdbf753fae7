// The strip of paper along the bottom, and the notes that go with it on the raft.
import ./advice { advice, complaints, next_lesson }
import ./game
import ./hand
import ./keyboard { refocus }
import ./picture/anatomy { perch_of }
import ./picture/shapes { moved_to }
import ./rules/point { Point }
import ./rules/sea { Weather }
import ./rules/species { Species }
import ./sheets

pub view Coach() {
  <footer>
    <Forecast/>
    <p class="advice" role="status">
      {hand.refusal else advice(game.race, game.voyage is not none, hand.held?.species)}
    </p>
    if game.race.in_eddy(:player) is some(throw) {
      <FishOut species={throw.species}/>
    }
    if game.race.is_halted() {
      <button on.click={sheets.open_results()}>"Results"</button>
    } else {
      <button on.click={sheets.open(:guide)}>"Field guide"</button>
    }
  </footer>
}

view FishOut(species: Species) {
  <button
    class="fish primary"
    aria-keyshortcuts="F"
    on.click={
      hand.fish_out()
      refocus()
    }
  >
    "Fish out " <span>"the {species.name}"</span>
  </button>
}

view Forecast() {
  live spell = game.race.course.forecast.spell_at(game.race.seconds)
  live weather = @spell.weather
  live seconds = @spell.seconds.ceil().to_fixed(0)

  <p class="forecast">
    <strong>"{@weather.label} for {@seconds} s"</strong>
    " "
    <small>"Paddle on {best_stones(@weather)} stones"</small>
  </p>
}

table best_stones(weather: Weather) -> Str {
  :swell => "small"
  :chop  => "big"
}

pub view Annotations() {
  <g transform={hand.deck.transform()}>
    for complaint in complaints(game.race.player.raft, game.race.sea.weather()) {
      <text class="complaint" y="25" transform={moved_to(complaint.stone.center())}>
        {complaint.trouble.tag}
      </text>
    }
    if next_lesson(game.race) is some(lesson) {
      <Arrow from={perch_of(lesson.part.species())} to={lesson.part.position()}/>
    }
  </g>
}

view Arrow(from: Point, to: Point) {
  live tip = from.distance_to(to) - 22.0

  <g class="lesson" transform="{moved_to(from)} rotate({(to - from).angle().to_degrees()})">
    <circle r="30"/>
    <path class="trail" d="M36 0H{@tip}"/>
    <path d="M{@tip - 9.0} -7l9 7l-9 7"/>
    <circle r="17" cx={from.distance_to(to)}/>
  </g>
}
