# Reviews

## 2027-01-08, at 7d2c0a7

One small bug was found, in the page. None was found in the rules, the scores or the saves.

### Bug: a double click on "Sail on" pulls a working part out of the engine

- **Input.** With a mouse at 1280 by 800, start voyage 7 against Dawdler. Fit the crab, the weed and the scallop as the page teaches, and let leg 1 end. Double-click "Sail on" a quarter of the way along it, at (520, 566).
- **Right answer.** Leg 2 starts with all three parts at work and an empty hand. README.md says that both rafts start with the engine that they finished with, and the player only pressed a button.
- **What it did.** Leg 2 started with the scallop in the hand. After 5 s the raft was still at 0 m/s with 800 m to go, and the rival had gone 21 m. With weed on c–g and a scallop on g as well, a double click on the button's middle pulled a weed and stopped a paddle, where a single click left all five parts at work. A double tap there at 390 by 800 did no harm.

### For the owner to decide

Each of these was seen, and may be as you want it.

1. **Should the results take a tap the moment that they open?** They open over the raft, so a tap that's meant for a stone can press a button. After leg 1, a click on stone i pressed "Sail on", which skipped the briefing and started the clock. After leg 3, a click on stone b started a new voyage, and the verdict was gone for good. A single race's went the same way at 390 by 800.
2. **Should a part that's in the hand when a leg ends go back to its place?** Hold the engine's crab as the rival finishes leg 1 of voyage 1. It's left idle, nothing can be rebuilt, and leg 2's clock starts with a dead engine. README.md gave this rule only for single races.
3. **Should someone in the eddy survive the end of a leg?** Barnacles that were thrown under a second before the rival finished were lost for the whole voyage, without their 5 s. README.md says so.
4. **Should a second tab be able to erase a voyage that's being played?** It offers that voyage too, and "Play a single race" asks only "Give up this voyage?". The first tab then can't save, and says so only when its leg ends. A reload there loses the voyage.
5. **Should a save that can't be resumed be erased at once?** One with only its last character missing was gone before the notice was dismissed. README.md also warns that a change to legs.stet would lose saves.
6. **Does it matter that a player can better a result?** A reload replays a leg that's going badly. Editing a save to call a leg a dead heat added 25 points, and wasn't noticed. README.md allows both.

### What was tried

- **The rules,** by a throwaway test: 360 whole voyages against all three rivals, half with an idle player and half with one that builds, lands, throws and fishes at random. Each of their 720 saves was written as text and resumed, with the same parts, weights and totals. There were also 450 single races. Every race and leg ended, and the rival made no illegal move.
- **The built page, in Chromium,** with most runs on a stepped frame clock: two races and two voyages of random mouse, touch and key moves, in which the weight agreed with the passengers that were drawn, and nothing panicked. Also fishing by F after a drag and by a double click just inside the 5 s, a drag that ends on the footer, a dry paddle, and Escape through stacked dialogs.
- **Doing things twice,** in eight windows: no double click got past the question before a voyage is dropped.
- **Saves and numbers:** reloads, two tabs, blocked storage, 12 damaged or edited saves, and 12 ways of typing a voyage's number.
- **Layout:** in 140 windows from 320 by 350 to 2560 by 1400, with the fishing button showing, the footer was clear of the raft and the eddy.

No other browser, real phone or screen reader was tried.
