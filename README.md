# The Passengers Are the Engine

This is a game for the browser, in which you race a pumice raft west against a rival. Whatever drifts aboard becomes a machine part, and the waves are the only power. You build a paddling engine while it moves, and choose which of its parts to give up to passing islands for points.

It's a page of HTML and SVG, written in Stet, whose pages are experimental.

## Run it

You need Stet, and Node 22.15 or later. Run this, and open http://127.0.0.1:8080.

    stet run --watch

Your raft is the near one, and its passengers sit idle on a piece of driftwood. A red arrow shows each of the first three drags.

1. Drag the crab to where the leftmost stone touches its neighbor. The neighbor goes gold, and turns one way.
2. Drag the weed to the gap between that gold stone and the first small stone at the waterline. It becomes a belt, and the small stone turns too.
3. Drag the scallop onto the small stone.

The scallop starts to paddle and splash, the title goes, and "1200 m to go" counts down. The footer says, "She's pulling well. Keep an eye on the weather." The tests call these three parts *the taught engine*.

To check a change, run these. The tests also need Chromium, and take about ten minutes.

    stet prove --thorough
    stet test --thorough --scripts

## The rules

This is the only home of the game's rules. A rule is proved only where it says so, and the proofs cover just site/src/rules: what a move does, what the passing of time does, and how a voyage goes from leg to leg. They have three gaps.

- Nothing that's drawn is proved, including the scores on the screen. Nor is which move a click, a drag or a key asks for.
- They take the game's tables as given: where the stones are, where each part can go, what each creature weighs and what each island wishes for. Those are only tested.
- It's only tested that the game doesn't crash or hang, and that its distances and weights stay in a sensible range, which two of the proofs assume.

### The engine

Waves lift two floats, which rock the two end stones. Passengers on the stones carry that motion down to the water.

| Passenger | Is a | Weighs | And |
|-|-|-|-|
| Crab | ratchet | 3 | grips two stones that touch, and turns any motion into a forward stroke |
| Weed | belt | 1 | spans a gap, and keeps the direction |
| Scallop | paddle | 2 | pushes, and bites best just above the waterline |
| Barnacles | gear | 1 | mesh with a ringed neighbor, and reverse the direction |
| Turtle | cargo | 5 | does nothing, but some islands pay for one |

These rules are proved.

- **All motion traces back to the waves.** A stone or its ring turns only if an unbroken chain of fitted parts joins it to an end stone. The chain makes a stroke exactly when it has a crab in it. No move turns a stone or a ring, or pushes a raft.
- **Removing a part stops exactly what it drove.** That part alone comes out, the stones that it drove are cut off from the waves, and no other stone is. Fitting a part cuts none off. Throwing, landing, fishing out and the passing of time leave the engine alone.
- **No engine has a loop, moving or still,** or a path between the two floats. The part that would close one "would jam", and is refused. Nothing else keeps a part out of a free place that suits it, even on still stones. A part that was just pulled wouldn't jam if it went back.

These are only tested.

- Each stone with a chain turns the right way, and its rim moves just as far as its end stone's. The floats follow the water, and nothing moves on a flat sea.
- Fitting or pulling a part moves no other. A newly driven ring slips on its stone, by at most half of what that turns, until its teeth mesh.
- The player's rings, belts, paddles, floats and crabs' limbs move with the stones that are drawn under them. The same view draws the rival.
- The proof's jam, which is a set of links with no loose end other than at the floats, is the same thing as a loop or a path between them.
- Pointing at a working part, or tabbing to it, shows which stones would stop without it. Holding a passenger over a place that would jam, or tabbing to it, outlines in red the parts of one loop or path.

### Paddles, weather and weight

These rules are proved.

- **No paddle pushes while all of its shells are out of the water.** Each push comes from a fitted scallop's shell whose underside is below the waves. Only those pushes and the drag change a raft's speed, and a raft at rest stays there unless a stroke reaches a scallop.
- **Weight always shows at the waterline.** The draft is a fixed amount plus a fixed multiple of the weight of all who are aboard, idle or not. So boarding or being fished out lowers a raft, leaving lifts it, and rearranging does neither.

These are only tested.

- A paddle pushes with its deeper shell, as it turns and dips, and the splash and the color come from that shell. One that dips briefly pushes harder while it does, so over a whole turn its place decides how well it bites. The labels "dry" and "sunk" go by that place alone, and a paddle that can't reach the level line gets nothing from a passing crest.
- Paddles do best on small stones in long swell, and on big ones in short chop.
- A raft with no stroke only slows, and coasts to a stop.
- The draft's two numbers are right, and the level line, the staff and the figure show every weight. The shells, the waves and both hulls are drawn where the rules put them.

### The race and the score

In a single race, the weather changes every 36 seconds. Such a race isn't saved, so a reload drops it.

These rules are proved.

- The clock and the supply wait until a stroke moves your raft, or you throw someone overboard, even if you take the throw back at once. The clock then gains just the time that it's given, until the finish.
- A race under way ends exactly when a raft reaches the lighthouse, after 1200 m, and nothing changes afterward.
- **The higher score wins,** and level scores tie. A score is the points from landings, plus 25 for a raft that's ahead or exactly level at the finish. No move but a landing changes either score.

These are only tested.

- The page gives the clock real time, a raft does reach the finish, and the results show the right totals and verdict.
- A part that's in your hand at the finish is shown idle, since it had been pulled.
- The field guide pauses the race, and nothing can be rebuilt while it's open. It offers three rivals. Once the clock has started, it asks before it drops the race, and keeping that is the default.

### Islands

Drag the creatures that an island wishes for onto it. The words under it say which rafts have it in reach. In a single race, each raft can grant each wish, whatever the other has done.

It's proved that **an island takes creatures only while it passes.** A landing needs an idle creature that the island wishes for, and a raft within 60 m of it, ahead or astern. That creature leaves for good, the raft earns what was offered, and no wish pays it twice. Nothing else adds a landing.

It's only tested that a refused drop is told the reason. A landing by keyboard that comes after the island has gone out of reach just leaves the passenger in the hand, and nothing is said.

### The eddy

Drag a passenger that you don't want to the eddy, where it weighs nothing. To bring it back, press the footer's button, such as "Fish out the crab". The F key does the same, since Tab can take too long to get there.

These rules are proved.

- **A passenger comes back at most once for each throw.** Only a throw puts anyone in the eddy, and whoever was there is then lost for good. Landing someone else doesn't lose it. Fishing brings back just that one passenger, and empties the eddy.
- Fishing works exactly when the throw is at most 5 s old by the race's clock, and the race isn't over or waiting between legs. Sailing on empties both eddies, so whoever is in one when a race or a leg ends is gone.

These are only tested.

- Anyone in your hand is put back first. The rules bring the passenger back idle, and the page sends it straight to where you picked it up, on the driftwood or in the engine. If that place is taken or would jam, it stays idle, and the page says so.
- The passenger is drawn circling, the button and the key work, and a clock that the throw started runs on.

### The rival

These rules are proved.

- **The rival builds by the same rules.** For either side, a move is accepted exactly when it's legal and the race isn't over or waiting between legs. The creature that goes to work or leaves is the one that was named, a refused move changes nothing, and no move touches the other raft or the clock. [rulebook.stet](site/src/rules/rulebook.stet) says what's legal and what each move does.
- **It has the same supply.** Both rafts get the same creatures, in the supply's order and when they're due.
- Each raft moves just as it would alone on the same sea, whoever is ahead. Swapping the two rafts swaps their scores.
- The player's controls make moves only on the player's raft, and the clock's own step only on the rival's. That rests on Stet's experimental model of a page.

The rival sees only the two rafts, this leg's course, the clock and how many legs are left. It could fish, but never does. The three rivals differ only in how often they move and think, how far ahead they read the forecast, and how many wishes they bother with.

These are only tested.

- The supply has the right creatures, due at the right times.
- The rival plans well, waits for the start, and makes one drag at a time at its own pace. Over twelve single races alone, Dawdler, Deckhand and Old salt average within a tenth of 223, 179 and 172 s.
- It plays for a whole voyage, at its usual pace, and keeps a whole engine while there are legs to come.
- Once the clock has started, swapping all of the two rafts' moves swaps their scores. It swaps a voyage's totals too, even through reloads.

### Voyages

A voyage is three legs on the same two rafts. Start one from the opening screen, the field guide or the results. Its number, from 1 to 9999, is drawn or typed, and alone fixes its islands, weather and supply. The first leg starts like a single race. You see a leg's islands, wishes and weather before it starts, but nobody sees them until the leg before it has ended.

These rules are proved.

- Each leg ends and is scored like a single race, but after 800 m.
- **A wish goes to whoever lands first.** It never pays twice, except that both rafts can land at the same instant of the clock, and then both are paid.
- **No passenger, fitted part or point is gained or lost between legs.** Nothing moves or is rebuilt there. This goes by who is aboard and at work at the finish, so a part that's in your hand then sails on idle.
- "Sail on" starts the next leg's clock at once, and is refused in mid-leg and after the third. Both rafts start that leg level and at rest, though after a reload that's only tested.
- **Each leg counts once.** A total is the sum of the legs' scores, the higher one wins, and level ones tie.

These are only tested, and the first three for all 9999 numbers.

- Each leg has three islands with three wishes each, worth 2 to 12 points.
- Each leg has four spells of weather, of 15 to 60 s, which then repeat. One leg is mostly swell, and another mostly chop.
- Each leg has ten creatures, which weigh at most 18, so no raft ever weighs more than a single race's 62.
- They drift in one every 8 s, and those still due at the finish never come.
- The island and the chart show who took each wish. The chart frames it in its taker's color, with a bar above for you and below for the rival.
- **A voyage's choices matter.** In voyages 1 to 12, a script that never regears or pulls a part loses at least eight to Old salt, and wins at least eight against Dawdler. Each rival gets home if the player throws everyone overboard.

### Saving a voyage

It's proved that the save made at a leg's end has both rafts' parts, idlers and totals, and that resuming it either gives the same ones back or is refused. The rest is only tested.

- A voyage is saved when it starts and as each leg ends, and the browser reads that back unchanged. After a reload, you can resume from the start of the first unfinished leg, which the rival may then play differently.
- A new race or voyage asks before it drops this one.
- An honest save isn't refused, and 15 kinds of impossible one are. If a save is unreadable or impossible, the page says so, erases it and opens a single race.
- If saving fails, the results say so, and any earlier save stays. Without storage, a voyage still plays.
- A browser keeps one voyage. A second tab asks before it replaces that, and a tab whose save has been replaced or overtaken plays on without saving.

### Mouse, touch and keyboard

You can drag a passenger, tap it and then a place, or use Tab and Enter. Escape puts it back. Two rules always hold: **no press acts on something that appeared under it too late to be seen,** and **whenever the race runs, the whole raft and the footer can be brought into view.** All of this is only tested.

- A drop goes to what's drawn under it, from the lightest raft to the heaviest.
- A passenger that's put down within 10 pixels of where a pointer picked it up goes back, to its place or the driftwood, however the raft has moved. The preview shows that. It doesn't apply to the keyboard.
- For a second after any finish, the results are faded and take no click, tap or key. A press that begins before that second is up does nothing, however late it's let go. Escape still closes them, and results that you open yourself are ready at once.
- The second half of a double click or tap does nothing to whatever the first uncovered, whether that's the raft, the footer or another dialog's button. That goes for every button, and for a click outside a dialog. It covers a press within half a second and 10 pixels of the click, or 24 for a finger. A press elsewhere works at once.
- Two fingers zoom the page, anywhere on it, so a pinch undoes a zoom that began in a dialog. If either of two fingers moves, that's a pinch, and anyone in the hand goes back, so a pinch never moves, throws or lands a passenger. A second finger that only taps is ignored.

### Windows and font sizes

These rules hold in windows from 320 by 350 pixels up, and are only tested.

- The header and the footer don't cover a starting raft, the heaviest one, the eddy or an island's wishes. The button that fishes out covers and moves nothing.
- Islands are drawn above both rafts.
- The chart and the rival's weight are large enough to read. The rival's idlers have no labels.
- The title and the subtitle lie between the header and the rafts. The subtitle is hidden when there's no room for it.

They hold with the browser's font size anywhere from 16 to 24, which a script checks at 17, 20 and 24.

## Known limits

- The game has only been tried in Chromium, and its zoom only in Chromium's emulation of a phone. No real phone or screen reader has been tried.
- The text around the picture stops growing at font size 16. The header, the title and the footer keep the size that they have there, and only dialogs follow the setting. The browser's zoom enlarges everything.
- At font size 24 in a window 320 wide, two dialogs scroll sideways: the field guide and a voyage's results.
- Only a Latin F without Shift fishes, so the key in its place on another layout doesn't.
- A save isn't replayed, so an edit that only claims an unlikely time or another winner isn't noticed.
- Once in a long while, a rival builds so badly that it sails east for a time.

## The code

- site/src/rules has the game, with no vars or views. Start at engine.stet, and then read raft.stet, race.stet and rulebook.stet. The page changes a race under way only by `Race.play` and `Race.advance`. Voyages are in legs.stet, voyage.stet and bookmark.stet. A saved voyage relies on what legs.stet draws for its number, so changing that loses people's saves.
- site/src/picture has drawings that take all that they show as parameters.
- site/src has the page's state, and the views that read it. game.stet holds the race, clock.stet runs it, outings.stet starts another, keeping.stet saves and resumes a voyage, and sheets.stet says which dialog is open. presses.stet listens at the window and stops a press that came too soon, pointer.stet reads the mouse and the fingers, and hand.stet moves the passengers.
- Tests sit beside the code. The page tests play by mouse, touch and keyboard, and read the figures and drawings back, by the helpers in site/src/helpers. The rules' tests try examples and random engines, and share rules/setups.tests.
- test/ has scripts that play the built page in Chromium, for its zoom and its font size, which a page test can't reach.

The page uses Stet's look, its dialogs and its listener for shortcuts. It leaves these parts out.

- extra/sortable orders lists and extra/gestures pans and zooms, but passengers snap to places on a moving raft. The zoom that a pinch has to undo is the browser's own, and the page only counts fingers.
- extra/data_table is for rows to sort and filter, and the results are two fixed scorecards, or at most three legs in order above their total. On a phone it would turn those rows into cards, where they have to add up in columns.
- Toasts would pile up over the raft, where advice is one line that lasts as long as its cause.
- Tooltips wait for a resting pointer, and a paddle's trouble has to show without one.
- The shortcuts' palette and help sheet would list only F, which the field guide gives.
