// Which dialog is open. Such a sheet covers the picture, and nothing moves or can be moved while it
// does.

// In a voyage, the results are its logbook, which also opens before the first leg.
pub type Sheet = guide | new_voyage | results(is_ready: Bool) | resume_offer | lost_voyage

pub var current: Sheet? = none

pub live is_open = @current is not none
pub live are_results_unready = @current is some(:results(false))

// It takes the place of any that's open.
pub fn open(sheet: Sheet) { @current = sheet }
pub fn close() { @current = none }

pub fn open_results() { open(:results(is_ready: true)) }

// Results that open by themselves take no press until there's been time to see them.
pub fn announce_results() { open(:results(is_ready: false)) }

task ready_results {
  run while @are_results_unready

  await sleep(1s)
  open_results()
}
