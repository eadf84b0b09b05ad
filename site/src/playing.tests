// Helpers for the page's tests.
import json
import test_tabs { BrowserTab, css, open_blank_tab, wait }
import ./rules/calendar { Tick, arrival }
import ./rules/calls { Wanted }
import ./rules/diaries { diary_at }
import ./rules/helpers { no_calls }
import ./rules/watch { Diary, Order }

pub const quorum_dial = "Clams that must agree"
pub const wait_dial = "Time they must stay shut"
pub const all_meals = "Leave all meals to the porter"

const save_key = "clam-watch"

// Calls are off unless a test asks for them. With none, the browser has never set them.
pub fn open_diary(diary: Diary, calls: Wanted? = no_calls, is_phone: Bool = false) -> BrowserTab {
  tab = open_blank_tab()
  if is_phone {
    tab.add_touch_screen()
    tab.resize(360, 740)
  }

  tab.visit("/")
  put_save(tab, json.encode(diary))
  tab.store(:local, "clam-watch-calls", calls.map(wanted => json.encode(wanted)))

  // The simulated browser has no sound, and a test that needs it is much slower.
  tab.store(:local, "clam-watch-muted", "true")
  tab.reload()
  tab
}

// Opens the season of seed 1 at this tick, after these orders.
pub fn open_at(
  now: Tick = arrival,
  orders: [(Tick, Order)] = [],
  calls: Wanted? = no_calls,
  is_phone: Bool = false,
) -> BrowserTab {
  open_diary(diary_at(now, orders), calls: calls, is_phone: is_phone)
}

// Opens the tab's saved game at a later tick, with no more orders.
pub fn run_on(tab: BrowserTab, now: Tick) -> BrowserTab {
  open_diary(Diary { ..saved_diary(tab), now })
}

// Opens the page with a save of any text at all.
pub fn open_saved(text: Str) -> BrowserTab {
  tab = open_at()
  put_save(tab, text)
  tab.reload()
  tab
}

pub const bad_save = `{"seed":1,"now":99999}`
pub const lost_save_notice = "Your saved game couldn't be read, so this is a new season."

pub fn saved_text(tab: BrowserTab) -> Text {
  tab.stored(:local, save_key) else panic("nothing is saved")
}

pub fn saved_diary(tab: BrowserTab) -> Diary { json.decode<Diary>(saved_text(tab)) }

// Saves as another tab would. A tab that's frozen doesn't hear of it.
pub fn put_save(tab: BrowserTab, text: Str, is_heard: Bool = true) {
  tab.store(:local, save_key, text, is_heard: is_heard)
}

// Plays at the slow pace for this many ticks, and pauses.
pub fn play(tab: BrowserTab, ticks: Int) {
  tab.click("Play")
  wait(400ms * ticks + 100ms)
  tab.click("Pause")
}

// Plays the last few ticks of a week.
pub fn play_to_report(tab: BrowserTab) {
  tab.click("Play")
  wait(5s)
}

pub fn set_dials(tab: BrowserTab, quorum: Int, ticks: Int) {
  tab.type(quorum_dial, "{quorum}")
  tab.type(wait_dial, "{ticks}")
}

pub fn feed_all(tab: BrowserTab) {
  for key in 1..=8 { tab.press("{key}") }
}

pub fn start_new_season(tab: BrowserTab) {
  for label in ["How to play", "New season…", "Start over"] { tab.click(label) }
}

pub fn text_of(tab: BrowserTab, selector: Str) -> Text { tab.texts(css(selector)).join(" | ") }

pub fn style_of(tab: BrowserTab, selector: Str) -> Text {
  tab.attribute(css(selector), "style") else panic("that has no style")
}

// The lines of the porter's call.
pub fn call_text(tab: BrowserTab) -> Text { text_of(tab, "#call li") }

pub fn alarm_for(names: Str) -> Text {
  "The alarm is sounding for {names}. The town hears it when you press Play. "
    + "To call it off, quiet it first with the dials or the rota."
}
