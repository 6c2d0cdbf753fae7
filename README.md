# The Passengers Are the Engine

A race between two pumice rafts, in HTML and SVG. Whatever drifts aboard yours is a machine part, and the waves are the only power. It's written in Stet, whose pages are experimental, and it has only been tried in Chromium.

    stet run --watch    # serves it at http://127.0.0.1:8080
    stet test           # needs Node 22.15 or later, and Chromium
    stet prove

## How to play

Waves lift two floats, which rock the two end stones. Drag passengers from the driftwood onto the stones to carry that motion down to the water. The page walks you through the first three.

| Passenger | Is a | Weighs | And |
|-|-|-|-|
| Crab | ratchet | 3 | grips two stones that touch, and turns any motion into a forward stroke |
| Weed | belt | 1 | spans a gap, and keeps the direction |
| Scallop | paddle | 2 | bites best just above the waterline |
| Barnacles | gear | 1 | mesh with a ringed neighbor, and reverse the direction |
| Turtle | cargo | 5 | does nothing, but two islands pay for one |

- Paddle on small stones in long swell, and on big ones in short chop. The weather changes every 36 seconds.
- Idle passengers sink you too. Drag those that you don't want to the eddy.
- While an island passes, drag the creatures that it wishes for onto it. The first raft to the lighthouse gets 25 more points and ends the race, and the higher score wins.
- You can also tap a passenger and then a place, or use Tab and Enter. Escape puts it back.
- The field guide pauses the race, and offers three rivals. Nothing can be rebuilt while it's open.

Where the brief was silent: the clock, the supply and the rival wait until you make a stroke or throw someone overboard. A part that would drive a stone in two ways is refused. Each raft can grant each wish once, whatever the other has done. The rivals differ only in how often they move, how far ahead they read the forecast, and how many wishes they bother with.

## Its rules, and what's proved

The proofs are about the code in site/src/rules. Nothing that's drawn is proved.

**All motion traces back to the waves.** It's proved that a stone turns only if an unbroken chain of fitted parts joins it to an end stone, that a chain passes on just as much travel as it's given, and that it counts as a stroke exactly when it has a crab in it. It's only tested that each stone turns as far as that and in the right direction, that the floats follow the water, that nothing moves on a flat sea, and that a raft goes nowhere without a stroke. One that loses its stroke coasts to a stop.

**Removing a part stops exactly what it drove.** It's proved that the stones whose chains needed the part lose them, that all the others keep theirs, and that fitting a part never takes one away. That no stone is driven twice is checked on every fit. It's only tested, against a plain model, that this check refuses nothing else, and that a stone with a chain does turn.

**Weight always shows at the waterline.** It's proved that the draft is a fixed amount plus the weight of all who have boarded and not left, at two units each. So boarding lowers a raft, leaving lifts it, and rearranging does neither. Drawing the raft and its marks at that draft is only tested.

**The rival builds by the same rules from the same supply.** It's proved that both rafts have always been given the same creatures in the same order, that no move makes or loses a creature or pushes a raft along, and that one side's move leaves the other side alone. Both go through one function, and it's tested that the same moves give them the same raft. The rival's planning is only tested.

**Scoring.** It's proved that a landing earns what its island offered, that no wish pays a raft twice, and that landing someone lightens the raft. An island's reach, the prize and the totals are only tested, as is which gearing suits which sea.

Page tests play by mouse, touch and keyboard, interrupt drags, run whole races, and read the figures and drawings back.

## The code

- site/src/rules has the game, with no vars or views. Start at engine.stet, and then read raft.stet and race.stet.
- site/src/picture has drawings that take all that they show as parameters.
- In site/src, game.stet and hand.stet hold the state, and the views beside them read it.

It uses Stet's look and its dialogs. These parts were left out:

- extra/sortable orders lists and extra/gestures pans and zooms, but passengers snap to places on a moving raft.
- extra/data_table is for rows to sort and filter, and the results are two fixed scorecards.
- Toasts would pile up over the raft, where advice is one line that lasts as long as its cause.
- Tooltips wait for a resting pointer, and a paddle's trouble has to show without one.
- Shortcuts has nothing to list, since the only keys are Tab, Enter, Space and Escape.
