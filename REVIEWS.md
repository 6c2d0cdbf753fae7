# Reviews

The three bugs below have been fixed, and the owner has answered all ten questions. README.md has the rules as they now are.

## 2027-01-08, at 7d2c0a7

One small bug was found, in the page. None was found in the rules, the scores or the saves.

### Bug: a double click on "Sail on" pulls a working part out of the engine

- **Input.** With a mouse at 1280 by 800, start voyage 7 against Dawdler. Fit the crab, the weed and the scallop as the page teaches, and let leg 1 end. Double-click "Sail on" a quarter of the way along it, at (520, 566).
- **Right answer.** Leg 2 starts with all three parts at work and an empty hand. README.md says that both rafts start with the engine that they finished with, and the player only pressed a button.
- **What it did.** Leg 2 started with the scallop in the hand. After 5 s the raft was still at 0 m/s with 800 m to go, and the rival had gone 21 m. With weed on c–g and a scallop on g as well, a double click on the button's middle pulled a weed and stopped a paddle, where a single click left all five parts at work. A double tap there at 390 by 800 did no harm.

### For the owner to decide

Each of these was seen, and may be as you want it.

1. **Should the results take a tap the moment that they open?** They open over the raft, so a tap that's meant for a stone can press a button. After leg 1, a click on stone i pressed "Sail on", which skipped the briefing and started the clock. After leg 3, a click on stone b started a new voyage, and the verdict was gone for good. A single race's went the same way at 390 by 800.
2. **Should a part that's in the hand when a leg ends go back to its place?** Hold the engine's crab as the rival finishes leg 1 of voyage 1. It's left idle, nothing can be rebuilt, and leg 2's clock starts with a dead engine. README.md gave this rule only for single races.
3. **Should someone in the eddy survive the end of a leg?** Barnacles that were thrown under a second before the rival finished were lost for the whole voyage, without their 5 s. README.md says so.
4. **Should a second tab be able to erase a voyage that's being played?** It offers that voyage too, and "Play a single race" asks only "Give up this voyage?". The first tab then can't save, and says so only when its leg ends. A reload there loses the voyage.
5. **Should a save that can't be resumed be erased at once?** One with only its last character missing was gone before the notice was dismissed. README.md also warns that a change to legs.stet would lose saves.
6. **Does it matter that a player can better a result?** A reload replays a leg that's going badly. Editing a save to call a leg a dead heat added 25 points, and wasn't noticed. README.md allows both.

### What was tried

- **The rules,** by a throwaway test: 360 whole voyages against all three rivals, half with an idle player and half with one that builds, lands, throws and fishes at random. Each of their 720 saves was written as text and resumed, with the same parts, weights and totals. There were also 450 single races. Every race and leg ended, and the rival made no illegal move.
- **The built page, in Chromium,** with most runs on a stepped frame clock: two races and two voyages of random mouse, touch and key moves, in which the weight agreed with the passengers that were drawn, and nothing panicked. Also fishing by F after a drag and by a double click just inside the 5 s, a drag that ends on the footer, a dry paddle, and Escape through stacked dialogs.
- **Doing things twice,** in eight windows: no double click got past the question before a voyage is dropped.
- **Saves and numbers:** reloads, two tabs, blocked storage, 12 damaged or edited saves, and 12 ways of typing a voyage's number.
- **Layout:** in 140 windows from 320 by 350 to 2560 by 1400, with the fishing button showing, the footer was clear of the raft and the eddy.

No other browser, real phone or screen reader was tried.

## 2027-01-08, second review, at 2760cf9

This one looked where the first didn't: at the browser's own settings and gestures, at the keyboard's timing, and at the rival over many more voyages. Two bugs were found, both in the page. None was found in the rules, the scores or the saves. The code hasn't changed since the first review, so its bug and its questions stand.

### Bug 1: on a phone, zooming in on a dialog leaves the race stuck zoomed in

- **Input.** By touch at 390 by 800, fit the crab, the weed and the scallop as the page teaches, and open the field guide. Spread two fingers near its top, to read it at twice the size. Tap "Back to the raft", and then pinch to zoom out.
- **Right answer.** The whole page comes back, by itself or by that pinch. The player only enlarged some text, and the race is running again.
- **What it did.** It stayed at twice the size, showing the sky and the top of the raft's middle. The paddle, both floats, the eddy and the footer were off the screen, so the field guide couldn't be reached to pause. Pinches at five heights, swipes, a double tap, turning the phone and a reload all left the zoom as it was. The race ran on, and the attempts dragged the weed out of its place, which stopped the paddle.
- Zooming in on voyage 7's briefing and tapping "To the raft" did the same. There the end stone that the first lesson points to was off the screen, and the clock hadn't started, so no results would come to end it. The same pinch does zoom out while a dialog is open.
- This was seen in Chromium's emulation of a phone, with touches sent as the browser's own input.

### Bug 2: with the browser's font size at "Very large", the footer hides the raft

- **Input.** Set Chromium's default font size to 24, as `--blink-settings=defaultFontSize=24` does, and open the page at 720 by 700, which is about half of a laptop's screen.
- **Right answer.** The raft can be seen and built on. README.md says that from 320 by 350 up, the footer doesn't cover a starting raft or the eddy. SPEC.md says that weight always shows at the waterline.
- **What it did.** The first lesson ran down the footer at about one word to a line. The footer's top was at 298, against 613 with the usual font, and it hid the player's whole raft. Pressing where the crab is picked up nothing, so the lesson couldn't be followed by mouse.
- It also covered the middles of all 15 stones at 640 by 360, and of 12 at 768 by 650. At 390 by 660 it covered about half of the eddy. At 1024 by 700 and 1366 by 650 the raft and the eddy were clear. With a font size of 20, the stones were clear in all nine windows that were tried.

### For the owner to decide

Each of these was seen, and may be as you want it. The numbers go on from the first review's.

7. **Should a part that's put down just where it was picked up go back to its place?** With the taught engine, click the weed's belt twice in one spot. At 9 of 11 spots around it, the weed moved to another gap. Two clicks on either of the scallop's shells moved it to a stone that's still. Touch players have no Escape for changing their minds.
8. **Should a late landing by keyboard be told why it failed?** Hold barnacles, Tab to "Put ashore on Tern Rock", and press Enter just after the island goes out of reach. Nothing happens and nothing is said, and the barnacles stay in the hand. A late drag is refused with "Too late!".
9. **Should the F key fish on every keyboard?** With a Russian layout, the key in F's place did nothing. Nor did Shift+F, though the field guide writes a capital. F with Caps Lock worked.
10. **Is it all right that a rival sometimes founders?** In 18 of about 23,600 legs, a rival sailed east at over 1 m/s, and at worst 3.5. Half of those were Old salt's. Dawdler once took 49 s to reach 1 m/s, and four rivals ended a leg with no forward stroke. All of them got home.

### What was tried

- **The rival,** by a throwaway program on the game's rules: 7,871 whole voyages, over 2,300 against each rival, with an idle player and steps of 1/40 to 1/144 s. No move was illegal, the longest leg took 232 s, and no rival ended a leg without a crab, weed and a scallop. None of the 15,746 saves was refused after being written as text.
- **The proved rules, on the built page:** 2,400 random moves on engines of up to 28 parts, against a separate model. It agreed on every stone's color, and on which of 15,646 offered places would jam. No stone that it called still turned.
- **Touch:** a working part dragged onto the footer, and turning the phone in mid-drag.
- **The keyboard:** the focus as creatures board, as an island leaves and as the fishing button goes, F after Escape, and Enter held down on "Sail on".
- **The browser:** dark mode, forced colors with reduced motion, German and Arabic locales, windows of 280 by 650 and 667 by 300, and leaving mid-leg and coming back by the Back button. With the processor slowed six times, the race's clock still kept real time.

No other browser, real phone or screen reader was tried.
