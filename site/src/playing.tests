// Helpers for the page's tests.
import json
import test_tabs { BrowserTab, css, open_blank_tab, wait }
import ./rules/calendar { day, hour }
import ./rules/calls { Wanted }
import ./rules/watch { Diary }

pub const no_calls = Wanted { alarm: false, trouble: false, need: false }

// Calls are off unless a test asks for them. With none, the browser has never set them.
pub fn open_diary(diary: Diary, calls: Wanted? = no_calls, is_phone: Bool = false) -> BrowserTab {
  tab = open_blank_tab()
  if is_phone {
    tab.add_touch_screen()
    tab.resize(360, 740)
  }

  tab.visit("/")
  tab.store(:local, "clam-watch", json.encode(diary))
  tab.store(:local, "clam-watch-calls", calls.map(wanted => json.encode(wanted)))

  // The simulated browser has no sound, and a test that needs it is much slower.
  tab.store(:local, "clam-watch-muted", "true")
  tab.reload()
  tab
}

// Opens the season of seed 1 at this tick.
pub fn open_at(now: Int = calendar.arrival, calls: Wanted? = no_calls) -> BrowserTab {
  open_diary(Diary { seed: 1, now }, calls: calls)
}

// Plays at the slow pace for this many ticks, and pauses.
pub fn play(tab: BrowserTab, ticks: Int) {
  tab.click("Play")
  wait(400ms * ticks + 100ms)
  tab.click("Pause")
}

pub fn text_of(tab: BrowserTab, selector: Str) -> Text { tab.texts(css(selector)).join(" | ") }

pub fn style_of(tab: BrowserTab, selector: Str) -> Text {
  tab.attribute(css(selector), "style") else panic("that has no style")
}
