// Helpers that play by keyboard. Keys need no layout, so a test that uses these can run in the
// quicker, simulated browser. It still moves to Chromium if it also uses a pointer or measures a
// box.
import test_tabs { BrowserTab, css }
import ../keyboard { whereabouts }
import ../rules/parts { Part }
import ../rules/species { Species }

pub fn fit_by_keys(tab: BrowserTab, parts: [Part]) {
  for part in parts {
    tab.press_in("Pick up {part.species().phrase}", "enter")
    tab.press_in(css("[aria-label^='Put {whereabouts(part)} (']"), "enter")
  }
}

pub fn pull_by_keys(tab: BrowserTab, part: Part) {
  tab.press_in("Pull out the {part.species().name} {whereabouts(part)}", "enter")
  tab.press_in("Leave idle", "enter")
}

pub fn toss_by_keys(tab: BrowserTab, species: Species) {
  tab.press_in("Pick up {species.phrase}", "enter")
  tab.press_in("Throw overboard", "enter")
}
