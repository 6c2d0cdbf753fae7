# The Passengers Are the Engine

A race between two pumice rafts, in HTML and SVG. Whatever drifts aboard yours is a machine part, and the waves are the only power. It's written in Stet, whose pages are experimental, and it has only been tried in Chromium.

    stet run --watch    # serves it at http://127.0.0.1:8080
    stet test --scripts # needs Node 22.15 or later, and Chromium
    stet prove

## How to play

Waves lift two floats, which rock the two end stones. Drag passengers from the driftwood onto the stones to carry that motion down to the water. The page walks you through the first three.

| Passenger | Is a | Weighs | And |
|-|-|-|-|
| Crab | ratchet | 3 | grips two stones that touch, and turns any motion into a forward stroke |
| Weed | belt | 1 | spans a gap, and keeps the direction |
| Scallop | paddle | 2 | pushes while a shell is in the water, and bites best just above the waterline |
| Barnacles | gear | 1 | mesh with a ringed neighbor, and reverse the direction |
| Turtle | cargo | 5 | does nothing, but some islands pay for one |

- Paddle on small stones in long swell, and on big ones in short chop. In a single race, the weather changes every 36 seconds.
- Idle passengers sink you too. Drag those that you don't want to the eddy.
- While an island passes, drag the creatures that it wishes for onto it. The words under it say which rafts have it in reach. The first raft to the lighthouse gets 25 more points and ends the race, and the higher score wins. If the rafts are exactly level then, each gets the 25.
- You can also tap a passenger and then a place, or use Tab and Enter. Escape puts it back. A landing by keyboard that comes after the island has gone out of reach just leaves the passenger in the hand, and nothing is said.
- Point at a working part, or Tab to it, to see which stones would stop without it.
- Hold a passenger over a place that "would jam", or Tab to it, to see the parts that it would jam with.
- The field guide pauses the race, and offers three rivals. Nothing can be rebuilt while it's open. Once the clock has started, it asks before it drops the race, and keeping that is the default.

Where the brief was silent, in a single race: the clock, the supply and the rival wait until you make a stroke or throw someone overboard. Each raft can grant each wish once, whatever the other has done. The rivals differ only in how often they move and think, how far ahead they read the forecast, and how many wishes they bother with. It isn't saved, so a reload drops it. A part that's in the hand at the finish is shown idle, since it had been pulled.

## Presses and pinches

Two rules always hold. No press acts on something that appeared under it too late to be seen. Whenever the race runs, the whole raft and the footer can be brought into view.

- **Two fingers zoom the page, anywhere on it,** so a pinch undoes a zoom that began in a dialog. A pinch never moves, throws or lands a passenger. If either of two fingers moves, that's a pinch, and anyone in the hand goes back. A second finger that only taps is ignored.
- **For a second after any finish, the results are faded and take no click, tap or key.** A press that begins before that second is up does nothing, however late it's let go. Escape still closes them, and results that you open yourself are ready at once.
- **A passenger that's put down within 10 pixels of where a pointer picked it up goes back,** to its place or the driftwood, however the raft has moved. The preview shows that. It doesn't apply to the keyboard.
- **The second half of a double click or tap does nothing to whatever the first uncovered,** whether that's the raft, the footer or another dialog's button. That goes for any button, and for a click outside a dialog. It covers a press within half a second and 10 pixels of the click, or 24 for a finger. A press elsewhere works at once.

## Fishing a passenger out

In a single race or a voyage, the passenger that you last threw overboard circles in the eddy for 5 s of the race's clock, and weighs nothing meanwhile. A button in the footer, such as "Fish out the crab", brings it back. So does the F key, since Tab can take too long to get there. Only a Latin F without Shift fishes, so the key in its place on another layout doesn't.

- Anyone in your hand is put back first. Then it goes straight to where you picked it up: the driftwood, or its place in the engine. If that place is taken or would jam, it comes back idle, and the page says so.
- Only the latest throw counts, so a second one loses the first passenger for good. Each comes back at most once for each time that it's thrown.
- Neither score changes, a landing can't be taken back, and a clock that the throw started runs on.

Where the ticket was silent:

- At exactly 5 s it's still there. Landing someone else doesn't lose it.
- Whoever is in the eddy when a race or a leg ends is gone.
- The rules would let the rival fish too, but it never does.

## Voyages

A voyage is three legs of 800 m on the same two rafts. Start one from the opening screen, the field guide or the results. Its number, 1 to 9999, is drawn or typed, and alone fixes its islands, weather and supply.

- Each leg has three islands with three wishes each, worth 2 to 12 points. Ten creatures drift in, one every 8 s, and those still due at the finish never come. Spells of weather last 15 to 60 s. One leg is mostly swell, and another mostly chop. You see a leg's islands, wishes and weather before it starts.
- **A wish goes to whoever lands first.** Landings at the same instant of the clock both pay. The island and the chart show who took each, and a drop that's too late is refused with the reason. The chart frames a taken wish in its taker's color, with a bar above for you and below for the rival.
- The first leg starts like a single race. The first raft home ends a leg and gets 25, or both do in a dead heat. Both start the next level and at rest, with the passengers and engine that they finished with. Nothing is rebuilt between legs, and "Sail on" starts the clock at once.
- The higher total after three legs wins, and level totals tie.
- A voyage is saved when it starts and as each leg ends. After a reload, you can resume it from the start of its first unfinished leg. A new race or voyage asks before it drops one. If what's saved is unreadable or impossible, the page says so and opens a single race. Without storage, a voyage still plays.
- The rival plays for the whole voyage, at its usual pace, and knows only what you could. It keeps a whole engine while there are legs to come.

Where the ticket was silent:

- A leg has four spells of weather, which then repeat. Its ten creatures weigh at most 18, so no raft ever weighs more than a single race's 62.
- Nobody sees a later leg until the one before it has ended. A leg that a reload interrupts is played again from its start, and the rival may play it differently.
- A save that can't be resumed is erased once the page has said so. If saving fails, the results say so, and any earlier save stays.
- A browser keeps one voyage. A second tab asks before it replaces that, and a tab whose save has been replaced or overtaken plays on without saving.

## Its rules, and what's proved

The proofs cover the game's rules, in site/src/rules: what a move does, what the passing of time does, and how a voyage goes from leg to leg. These gaps apply to every rule below:

- Nothing that's drawn is proved, including the scores on the screen. Nor is which move a click, a drag or a key asks for.
- The proofs take the game's tables as given: where the stones are, where each part can go, what each creature weighs and what each island wishes for. Those are only tested.
- It's only tested that the game doesn't crash or hang, and that its distances and weights stay in a sensible range, which two of the proofs assume.

**All motion traces back to the waves.**

- It's proved that a stone or its ring turns only if an unbroken chain of fitted parts joins it to an end stone, and that the chain makes a stroke exactly when it has a crab in it. No move turns a stone or a ring, or pushes a raft. A raft at rest stays there unless a stroke reaches a scallop.
- It's only tested, on random engines, that each stone with a chain turns the right way, with its rim moving just as far as its end stone's, that paddles push as they turn and dip, that a moving raft with no stroke only slows, and that nothing moves on a flat sea. Examples test that the floats follow the water, that a raft which loses its stroke coasts to a stop, and which gearing suits which sea.
- Page tests compare the player's rings, belts, paddles, floats and crabs' limbs with the stones that are drawn under them. The same view draws the rival. It's tested on random engines that fitting or pulling a part moves no other, and that a newly driven ring slips on its stone, by at most half of what that turns, until its teeth mesh.

**No paddle pushes while all of its shells are out of the water.** It pushes with its deeper shell, where a splash shows. One that dips briefly pushes harder while it does, so over a whole turn its place decides how well it bites. The labels "dry" and "sunk" go by that place alone, and a paddle that can't reach the level line gets nothing from a passing crest.

- It's proved that only the paddles' pushes and the drag change a raft's speed, and that each push comes from a fitted scallop's shell, while that shell's underside is below the waves.
- It's only tested that the shells and the waves are drawn where the rules put them, and that the splashes and the color come from the shell that pushes. So is the pace: over twelve single races alone, the three rivals average within a tenth of 223, 179 and 172 s.

**Removing a part stops exactly what it drove.**

- It's proved that pulling a part takes out that part alone, that the stones which it drove are cut off from the waves, and that no other stone is. Fitting a part cuts none off. Throwing, landing and the passing of time leave the engine alone. So does fishing out, which brings a passenger back idle for the page to fit again.

**No engine has a loop, moving or still.** The part that would close one "would jam", and is refused. So is one that would join the two floats. Anything else can be built on still stones.

- It's proved that no engine has a loop or a path between the floats, that nothing else keeps a part out of a free place that suits it, and that a part just pulled wouldn't jam if it went back.
- The proof defines a jam as a set of links with no loose end, other than at the floats. It's only tested that this means the same as a loop or such a path, and that the parts outlined in red make up one loop or one path.

**Weight always shows at the waterline.**

- It's proved that the draft is a fixed amount plus a fixed multiple of the weight of all who are aboard. So boarding or being fished out lowers a raft, leaving lifts it, and rearranging does neither.
- Those two numbers are only tested. So is the drawing: the level line, the staff and the figure at every weight, and both hulls against the drawn water.

**The rival builds by the same rules from the same supply.**

- It's proved, of both sides, that a move is accepted exactly when it's legal and the race isn't over or waiting between legs. The creature that goes to work or leaves is the one that was named, a refused move changes nothing, and no move touches the other raft or the clock. [rulebook.stet](site/src/rules/rulebook.stet) says what's legal and what each move does.
- It's proved that both rafts get the same creatures, in the supply's order and when they're due, and that each raft moves just as it would alone on the same sea, whoever is ahead. What's in the supply, and when each is due, are only tested.
- It's proved that the player's controls make moves only on the player's raft, and the game's own step only on the rival's. That rests on Stet's experimental model of a page.
- The rival sees only the two rafts, this leg's course, the clock and how many legs are left. It's only tested that it plans well, waits for the start and makes one drag at a time at its own pace. So are the field guide's pause, and its question before it drops a race.

**An island takes creatures only while it passes.** It's proved that a landing needs an idle creature that the island wishes for, and a raft within 60 m of it, ahead or astern. That creature leaves, the raft earns what was offered, and no wish pays it twice. Nothing else adds a landing.

**A passenger comes back at most once for each throw, and fishing changes neither score.**

- It's proved that only a throw puts anyone in the eddy, in place of whoever was there, and that fishing brings back just that one and empties it. Fishing works exactly when that throw is at most 5 s old, and the race isn't over or waiting between legs. Nobody ashore comes back, and sailing on empties both eddies.
- It's proved that no move but a landing changes either score, and that a throw of the player's starts the clock even if it's taken back at once.
- It's only tested that the hand is emptied first, that the passenger goes back to its old place or the page says why not, and that the button, the F key and the eddy's drawing work. Tests in eight windows, from 320 by 350 up, check that the button covers and moves nothing.

**The higher score wins.**

- It's proved that a score is the landings' points plus 25 for a raft that's ahead or level at the finish, that the higher one wins, and that level scores tie.
- It's proved that swapping the two rafts swaps their scores. It's only tested that swapping all their moves does too, once the clock has started.
- It's proved that a race under way ends exactly when a raft has gone 1200 m, or 800 on a leg, that the prize never goes to the raft that's behind, and that nothing changes afterward.
- It's proved that the race's clock gains just the time that it's given, until the finish. It's only tested that the page gives it real time, that a raft does reach the finish, and that the results show the right totals and verdict.

**In a voyage, no wish pays twice, except once to each raft at the same instant.** That's proved of every leg as it's played, and so is that both rafts can land at the same instant. It's only tested that the page names the right taker, and gives the right reason for a refusal.

**No passenger, fitted part or point is gained or lost between legs, and each leg counts once.** This goes by who is aboard and at work at the finish. So a part that's in your hand then sails on idle, and anyone in the eddy is lost.

- It's proved that nothing moves or is rebuilt between legs, and that sailing on keeps both crews and both totals, and starts the clock. It's refused in mid-leg and after the third.
- It's proved that sailing on starts the voyage's next leg with both rafts level and at rest, unless the page was reloaded in between. That case is only tested.
- It's proved that a total is the sum of the legs' scores, that the higher one wins, and that level ones tie.
- It's proved that the save made at a leg's end has both rafts' parts, idlers and totals, and that resuming it either gives the same ones back or is refused.
- It's only tested that the browser stores a save and reads it back unchanged, that an honest one isn't refused, that 15 kinds of impossible one are, and that the page saves, asks and erases when it should. A save isn't replayed, so an edit that only claims an unlikely time or another winner isn't noticed.

**A voyage is fair, and its choices matter.** This is only tested, apart from what's proved above of every race.

- All 9999 numbers have the islands, weather and supply that the rules ask for.
- Swapping the rafts and their moves swaps the totals, through whole voyages with reloads.
- In voyages 1 to 12, a script that never regears or pulls a part loses at least eight to Old salt, and wins at least eight against Dawdler. Each rival gets home if the player throws everyone overboard.

**Presses and pinches are only tested.** Page tests press every control of the results in their first second, double the buttons that open and close dialogs, put passengers back from all over the raft, and pinch in the middle of a drag. A script in test/ zooms in and out all over the page, in Chromium's emulation of a phone. No real phone was tried.

Page tests play by mouse, touch and keyboard, interrupt drags, run whole races, and read the figures and drawings back. It's tested that a drop goes to what's drawn under it, from the lightest raft to the heaviest. In windows from 320 by 350 pixels up, it's tested that:

- The header and footer don't cover a starting raft, the heaviest one, the eddy or an island's wishes.
- Islands are drawn above both rafts.
- The chart and the rival's weight are large enough to read. The rival's idlers have no labels.
- The title and subtitle lie between the header and the rafts. The subtitle is hidden when there's no room for it.

That holds with the browser's font size anywhere from 16 to 24, because **the text around the picture stops growing at 16.** The header, the title and the footer keep the size that they have there, and only dialogs follow the setting. The browser's zoom enlarges everything. A script in test/ checks this at 17, 20 and 24.

## The code

- site/src/rules has the game, with no vars or views. The page changes a race under way only by `Race.play` and `Race.advance`. Start at engine.stet, and then read raft.stet, race.stet and rulebook.stet. Voyages are in legs.stet, voyage.stet and bookmark.stet. A saved voyage relies on what legs.stet draws for its number, so changing that loses people's saves.
- site/src/picture has drawings that take all that they show as parameters.
- In site/src, game.stet and hand.stet hold the state, keeping.stet saves it, and the views beside them read it. presses.stet stops a press that came too soon before any of them hears it.
- test/ has scripts that play the built page in Chromium, for its zoom and its font size, which a page test can't reach.

It uses Stet's look, its dialogs and its listener for shortcuts. These parts were left out:

- extra/sortable orders lists and extra/gestures pans and zooms, but passengers snap to places on a moving raft. The zoom that a pinch has to undo is the browser's own, and the page only counts fingers.
- extra/data_table is for rows to sort and filter, and the results are two fixed scorecards, or at most three legs in order above their total. On a phone it would turn those rows into cards, where they have to add up in columns.
- Toasts would pile up over the raft, where advice is one line that lasts as long as its cause.
- Tooltips wait for a resting pointer, and a paddle's trouble has to show without one.
- The shortcuts' palette and help sheet would list only F, which the field guide gives.
