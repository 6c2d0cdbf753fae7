// The land that's in sight, with what each island wishes for and who has granted it.
import ./game
import ./hand
import ./picture/creatures { Creature }
import ./picture/land { FarShore, Landscape }
import ./picture/shapes { blot, moved_to }
import ./rules/course { Island, Wish }
import ./rules/race { Taker }
import ./viewport

const sight_meters = 150.0

live distance = game.race.player.raft.distance

pub view Islands() {
  for at, island in game.race.course.islands key at {
    <OnHorizon meters_ahead={island.distance - @distance}>
      <Harbor at={at} island={island}/>
    </OnHorizon>
  }
  <OnHorizon meters_ahead={game.race.course.length - @distance}><FarShore/></OnHorizon>
}

view OnHorizon(meters_ahead: F64, children: view()) {
  if meters_ahead.abs() < sight_meters {
    <g
      class="land"
      transform="{moved_to(viewport.camera.land_at(meters_ahead))} scale({viewport.camera.land_scale()})"
    >
      children()
    </g>
  }
}

table reach_words(is_player_near: Bool, is_rival_near: Bool) -> Str {
  true  | true  => "In reach: both"
  true  | false => "In reach: only you"
  false | true  => "In reach: only rival"
  false | false => "Out of reach"
}

view Harbor(at: Int, island: Island) {
  live is_beside = island.is_in_reach(@distance)
  live is_beside_rival = island.is_in_reach(game.race.rival.raft.distance)

  <Landscape scenery={island.scenery}/>
  <text class="name" y="-34">{island.name}</text>
  <g class="wishes" class.beside={@is_beside}>
    for i, wish in island.wishes key i {
      <g transform="translate({(i - 1) * 78} -102)"><Bubble island={at} wish={wish}/></g>
    }
  </g>
  <Reach is_ours={@is_beside} is_theirs={@is_beside_rival}/>
}

// This is the font size of `.reach text` in islands.css, in the picture's units.
const reach_font_size = 21.0

// In a small window the words are enlarged, so that their font is never under this many pixels.
const least_font_pixels = 11.0

// These are in the picture's units. The padding is at each end of the words.
const letter_width = 9
const reach_padding = 11

// The words are set to a known length, so that their backing fits them in any font.
view Reach(is_ours: Bool, is_theirs: Bool) {
  live words = reach_words(is_ours, is_theirs)
  live length = letter_width * @words.size
  live scale = max(1.0, least_font_pixels * viewport.camera.pixel / reach_font_size)

  <g
    class="reach"
    class.ours={is_ours}
    class.theirs={is_theirs}
    transform="translate(0 26) scale({@scale})"
  >
    <rect
      x={-@length / 2 - reach_padding}
      y="-19"
      width={@length + 2 * reach_padding}
      height="26"
      rx="13"
    />
    <text textLength={@length} lengthAdjust="spacingAndGlyphs">{@words}</text>
  </g>
}

table taker_word(taker: Taker) -> Str {
  :player => "you"
  :rival  => "rival"
  :both   => "both"
}

view Bubble(island: Int, wish: Wish) {
  live is_granted = game.race.player.has_granted(island, wish.species)
  live taker = game.race.taker(island, wish.species)
  live is_held = hand.held?.species == wish.species and @taker is none

  <g
    class="wish"
    data-taker={@taker?.name}
    class.granted={@is_granted and @taker is none}
    class.eager={@is_held and not @is_granted}
    class.aimed={@is_held and hand.target == some(:ashore(island))}
  >
    <path class="bubble" d={blot(32.0, 1.8, wish.points)}/>
    <g transform="translate(0 -2) scale(.85)"><Creature species={wish.species}/></g>
    <rect x="-27" y="19" width="54" height="20" rx="10"/>
    <text y="35">
      if @taker is some(taker) { {taker_word(taker)} } else { "+{wish.points}" }
    </text>
  </g>
  if @is_granted {
    <g class="player" transform="translate(-16 88)"><Settler wish={wish}/></g>
  }
  if game.race.rival.has_granted(island, wish.species) {
    <g class="rival" transform="translate(20 88)"><Settler wish={wish}/></g>
  }
}

view Settler(wish: Wish) {
  <g class="settler">
    <path class="stain" d={blot(32.0, 6.0, wish.points)}/>
    <Creature species={wish.species}/>
  </g>
}
