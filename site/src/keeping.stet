// Saving and resuming the one voyage that the browser keeps, which all of its tabs share.
import json
import ./game
import ./rules/bookmark { Bookmark }
import ./sheets

const key = "voyage"

// What this tab resumed or last saved. It replaces nothing else, so a tab that's behind another
// can't undo that one's legs.
var own_text: Text? = none

pub var has_failed = false

// The voyage waits under the offer, so that turning it down takes the usual question.
task offer_saved_voyage {
  @own_text = Storage.get(:local, key)
  text = @own_text else return
  if json.try_decode<Bookmark>(text) is some(bookmark) and game.resume(bookmark) {
    sheets.open(:resume_offer)
  } else {
    clear()
    sheets.open(:lost_voyage)
  }
}

pub fn is_another_tabs() -> Bool { Storage.get(:local, key) is some(text) and @own_text != text }

// This is for the start of a voyage, or the end of a leg.
pub fn keep_voyage() {
  voyage = game.voyage else return
  if voyage.is_over(game.race) {
    forget_own()
  } else {
    save(Bookmark(voyage, game.race, game.skill))
  }
}

fn save(bookmark: Bookmark) {
  text = json.encode(bookmark)
  @has_failed = not Storage.set_if_unchanged(:local, key, @own_text, text)
  if not @has_failed { @own_text = text }
}

pub fn clear() {
  // This only fails where there's no storage, and so nothing to clear.
  _ = Storage.set(:local, key, none)
  @own_text = none
}

pub fn forget_own() {
  if not is_another_tabs() { clear() }
}
