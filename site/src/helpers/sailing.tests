// Helpers that open the page, and take it to some point in a race or a voyage.
import test_tabs { BrowserTab, becomes_true, css, open_blank_tab, open_tab, wait }
import ../rules/setups { taught_engine }
import ../rules/species { Species }
import ./keys { fit_by_keys, toss_by_keys }
import ./pointing { build }
import ./saves { before_last_leg }

// Few frames make a long race quick to test.
const frames_per_second = 4

pub fn open_game() -> BrowserTab {
  tab = open_tab("/")
  tab.set_frame_rate(frames_per_second)
  tab
}

// Starts a single race by dragging the taught engine together.
pub fn set_sail() -> BrowserTab {
  tab = open_game()
  build(tab, taught_engine)
  tab
}

pub fn set_sail_by_keys() -> BrowserTab {
  tab = open_game()
  fit_by_keys(tab, taught_engine)
  tab
}

// Starts a voyage from the opening screen, which leaves its first leg's briefing open.
pub fn embarked(number: Int, rival: Str) -> BrowserTab {
  tab = open_game()
  tab.click("Go on a voyage of three legs")
  embark(tab, "{number}", rival)
  tab
}

pub fn embark(tab: BrowserTab, number: Str, rival: Str) {
  tab.type("Voyage number", number)
  tab.type("Rival", rival)
  tab.click("Start the voyage")
}

pub fn opened_with(saved: Str) -> BrowserTab {
  tab = open_blank_tab()
  tab.store(:local, "voyage", saved)
  tab.visit("/")
  tab.set_frame_rate(frames_per_second)
  tab
}

pub fn sail_on(tab: BrowserTab) {
  tab.click("Resume the voyage")
  tab.click("Sail on")
}

// Stops at the frame in which they open.
fn wait_for_results(tab: BrowserTab) {
  expect becomes_true(300s, () => tab.count(css("dialog")) == 1)
}

// Waits for the results, and then for the second in which they take no press.
pub fn finish_leg(tab: BrowserTab) {
  wait_for_results(tab)
  wait(1s)
}

// The old salt ends leg 1 of voyage 7, while the player has a turtle idle and barnacles in the
// hand.
pub fn after_first_leg() -> BrowserTab {
  tab = embarked(7, "Old salt")
  tab.click("To the raft")
  fit_by_keys(tab, taught_engine)
  wait(30s)
  tab.press_in("Pick up weed", "enter")
  tab.press_in("Put ashore on Twin Palms", "enter")
  wait(51s)
  for species in [Species.weed, :weed, :crab, :scallop, :scallop] { toss_by_keys(tab, species) }
  for _ in 0..4 { toss_by_keys(tab, :barnacles) }
  fit_by_keys(tab, [:barnacles(:c)])
  tab.press_in("Pull out the barnacles on small stone 3", "enter")
  finish_leg(tab)
  tab
}

pub type Ending = single_race | first_leg | last_leg

// Plays the taught engine against the dawdler, until the results open.
pub fn at_finish(ending: Ending) -> BrowserTab {
  tab = match ending {
    :single_race => open_game()
    :first_leg => embarked(7, "Dawdler")
    :last_leg => opened_with(before_last_leg())
  }

  if ending == :first_leg { tab.click("To the raft") }
  if ending == :last_leg { sail_on(tab) } else { fit_by_keys(tab, taught_engine) }
  wait_for_results(tab)
  tab
}
