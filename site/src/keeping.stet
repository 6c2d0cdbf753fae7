// The one voyage that the browser keeps, which all of its tabs share.
import json
import ./rules/bookmark { Bookmark }

const key = "voyage"

pub type Kept = nothing | unreadable | found(Bookmark)

// What this tab resumed or last saved. It replaces nothing else, so a tab that's behind another
// can't undo that one's legs.
var own_text: Text? = none

pub var has_failed = false

pub fn take_up() -> Kept {
  @own_text = Storage.get(:local, key)
  text = @own_text else return :nothing
  if json.try_decode<Bookmark>(text) is some(bookmark) { :found(bookmark) } else { :unreadable }
}

pub fn is_another_tabs() -> Bool { Storage.get(:local, key) is some(text) and @own_text != text }

pub fn save(bookmark: Bookmark) {
  text = json.encode(bookmark)
  @has_failed = not Storage.set_if_unchanged(:local, key, @own_text, text)
  if not @has_failed { @own_text = text }
}

pub fn clear() {
  // This only fails where there's no storage, and so nothing to clear.
  _ = Storage.set(:local, key, none)
  @own_text = none
}

pub fn forget_own() {
  if not is_another_tabs() { clear() }
}
