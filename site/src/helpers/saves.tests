// Saved voyages for a tab to open with.
import json
import ../rules/bookmark { Bookmark, Roster }
import ../rules/scorecard { Scorecard, Winnings }
import ../rules/setups { taught_engine }

// Voyage 7 at 39 to 6, written out so that a change to the format would be noticed.
pub const after_one_leg: Text = `{"number":7,"skill":"old_salt","legs":[{"seconds":121.5,`
  + `"player":{"is_first_home":true,"landings":[`
  + `{"island":0,"species":"weed","points":8,"seconds":30},`
  + `{"island":2,"species":"scallop","points":6,"seconds":99}]},`
  + `"rival":{"is_first_home":false,"landings":[`
  + `{"island":2,"species":"scallop","points":6,"seconds":99}]}}],`
  + `"player":{"idle":["barnacles"],"parts":[{"barnacles":"bow"},{"barnacles":"a"},`
  + `{"crab":{"west":"a","east":"b"}},{"scallop":"b"}]},`
  + `"rival":{"idle":["crab","weed","scallop","scallop"],"parts":[{"barnacles":"k"}]}}`

// The player has the taught engine, and the dawdler has scallops but no stroke.
pub fn before_last_leg() -> Text {
  var saved = json.decode<Bookmark>(after_one_leg)
  saved.legs.push(Scorecard {
    seconds: 100.0,
    player: Winnings { landings: [], is_first_home: false },
    rival: Winnings { landings: [], is_first_home: true },
  })

  saved.skill = :dawdler
  saved.player = Roster { parts: taught_engine, idle: [] }
  json.encode(saved)
}
