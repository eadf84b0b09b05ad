// The game's copy in the browser's storage.
import test_tabs { BrowserTab, css, open_tab, wait }
import ./playing {
  bad_save, lost_save_notice, open_at, open_saved, play, put_save, quorum_dial, saved_text,
  start_new_season, text_of,
}
import ./rules/calendar
import ./rules/moments { mud_in_flume, thu }

with test_tabs

test "a reload on the first visit keeps the clams that were being studied" {
  tab = open_tab("/")
  line = tab.attribute(css("#clam-0 polyline"), "points")
  tab.click("Study Mabel")
  tab.reload()
  expect tab.attribute(css("#clam-0 polyline"), "points") == line
}

// The ways in which a season comes to be on the page.
type Beginning = first_visit | return_visit | starting_over | next_season

fn pen_lines(tab: BrowserTab) -> List<Text?> {
  List.filled_by(8, berth => tab.attribute(css("#clam-{berth} polyline"), "points"))
}

test "however a season began, another tab or a reload has the same one, with nothing pressed" {
  beginning = Beginning.all[each(0..Beginning.all.size)]
  tab = match beginning {
    :first_visit => open_tab("/")
    :return_visit | :starting_over => open_at(mud_in_flume)
    :next_season => open_at(calendar.season)
  }

  if beginning == :next_season {
    for label in ["Meet eight new clams", "Start over"] { tab.click(label) }
  }

  if beginning == :starting_over { start_new_season(tab) }

  lines = pen_lines(tab)
  expect pen_lines(open_tab("/")) == lines
  tab.reload()
  expect pen_lines(tab) == lines
}

test "the game goes on when the browser has no room to save it" {
  tab = open_at(mud_in_flume)
  tab.set_storage_full(true)
  tab.type(quorum_dial, "2")
  play(tab, 7)
  expect text_of(tab, "#clock") == "Tuesday 17:10" and text_of(tab, "#alarm-status") == "Sounding"

  // What it couldn't save isn't given up for the older save, and is saved once there's room.
  tab.set_storage_full(false)
  play(tab, 1)
  tab.reload()
  expect text_of(tab, "#clock") == "Tuesday 17:20" and tab.value(quorum_dial) == "2"
}

test "a saved game that can't be read gives way to a new one" {
  text = each(bad_save, `{"seed":1,"now":2`)
  tab = open_saved(text)
  expect text_of(tab, "#clock") == "Tuesday 08:00" and tab.is_visible(lost_save_notice)
  expect saved_text(tab) == text
}

test "a lost save's notice stays until the first order or Play, and the old text outlasts it" {
  tab = open_saved(bad_save)
  for label in ["Fast", "How to play", "Close", "Study Otto", "Close"] { tab.click(label) }
  tab.hide()
  wait(1m)
  tab.show()
  expect tab.is_visible(lost_save_notice) and saved_text(tab) == bad_save

  tab.click(each("Play", "Rest Otto 00–06"))
  expect not tab.is_visible(lost_save_notice)
    and tab.stored(:local, "clam-watch.unread") == bad_save
  tab.reload()
  expect not tab.is_visible(lost_save_notice)
}

test "a lost save's notice goes even if there's no room to save" {
  tab = open_saved(bad_save)
  tab.set_storage_full(true)
  tab.click("Play")
  expect not tab.is_visible(lost_save_notice)
}

test "a lost save's notice goes when another tab's season takes this one's place" {
  first = open_saved(bad_save)
  second = open_tab("/")
  expect first.is_visible(lost_save_notice) and second.is_visible(lost_save_notice)
  second.click("Rest Otto 00–06")
  wait(100ms)
  expect not first.is_visible(lost_save_notice)
}

test "no save is called lost on a first visit, or if it's spoiled after the page has opened" {
  expect not open_tab("/").is_visible(lost_save_notice)
  tab = open_at(thu(8, 0))
  expect not tab.is_visible(lost_save_notice)
  put_save(tab, bad_save)
  wait(100ms)
  expect text_of(tab, "#clock") == "Thursday 08:00" and not tab.is_visible(lost_save_notice)
}
