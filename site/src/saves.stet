// The game's copy in the browser's storage, which every tab shares.
import storage
import ./rules/watch { Diary }

// `on.takeover` is given the saved game when another tab has saved it, or has started its clock.
pub helper slot(on.takeover: Diary) {
  live saved = storage.slot("clam-watch", Diary { seed: 0 }, on.outside_change: hear_other_tab())

  // Starting the clock doesn't change the save, so the other tabs hear of it by this count.
  live starts = storage.slot("clam-watch-starts", 0, on.outside_change: hear_other_tab())

  pub live found = @saved.found

  // Whether the page opened on a save that couldn't be read, and nothing has been saved since.
  pub var is_lost = @saved.is_unreadable

  fn hear_other_tab() {
    diary = @saved.found else return
    @is_lost = false
    on.takeover(diary)
  }

  // A tab that was frozen may have missed a save. If so, `on.takeover` runs before this returns.
  pub fn catch_up() { @saved.read_again() }

  pub fn write(diary: Diary) {
    @saved.set(diary)
    @is_lost = false
  }

  pub fn announce_start() { @starts.change(it => it = it +% 1) }
}
