import test_tabs { css, open_tab, wait }
import ./playing { open_at, play, text_of }

with test_tabs

test "the clock waits for Play, and stops at Pause" {
  tab = open_tab("/")
  wait(5s)
  expect text_of(tab, "#clock") == "Tuesday 08:00" and text_of(tab, "#trust") == "40"
  expect text_of(tab, "#week") == "Week 1 of 4: Settling in"
  play(tab, 7)
  wait(5s)
  expect text_of(tab, "#clock") == "Tuesday 09:10"
}

test "the fast pace covers an hour in 300 ms" {
  tab = open_at()
  tab.click("Fast")
  tab.click("Play")
  wait(620ms)
  expect text_of(tab, "#clock") == "Tuesday 10:00"
}

test "hiding the tab pauses the game, and a reload carries on from there" {
  tab = open_at()
  tab.click("Play")
  wait(900ms)
  tab.hide()
  wait(1m)
  tab.show()
  expect text_of(tab, "#clock") == "Tuesday 08:20" and tab.is_visible("Play")
  tab.reload()
  expect text_of(tab, "#clock") == "Tuesday 08:20"
}

test "when two tabs are told to play, the later one keeps the watch" {
  first = open_at()
  second = open_tab("/")
  first.click("Play")
  wait(2500ms)
  play(second, 3)
  wait(5s)
  expect first.is_visible("Play")
  expect text_of(first, "#clock") == "Tuesday 09:30"
    and text_of(second, "#clock") == "Tuesday 09:30"
}

test "Play in a second tab stops the first at once, and goes on past the hour" {
  first = open_at()
  second = open_tab("/")
  first.click("Play")
  wait(900ms)
  second.click("Play")
  wait(100ms)
  expect first.is_visible("Play")
  wait(3200ms)
  expect second.is_visible("Pause") and text_of(second, "#clock") == "Tuesday 09:20"
}

test "a reload on the first visit keeps the clams that were being studied" {
  tab = open_tab("/")
  line = tab.attribute(css("#clam-0 polyline"), "points")
  tab.click("Study Mabel")
  tab.reload()
  expect tab.attribute(css("#clam-0 polyline"), "points") == line
}

test "a saved game that can't be read gives way to a new one" {
  tab = open_tab("/")
  tab.store(:local, "clam-watch", `{"seed":1,"now":99999}`)
  tab.reload()
  expect text_of(tab, "#clock") == "Tuesday 08:00"
  expect tab.stored(:local, "clam-watch") == `{"seed":1,"now":99999}`
}

test "an alarm can be played with the bell on, and the choice outlasts a reload" {
  tab = open_at(244)
  tab.click("Unmute the bell")
  tab.reload()
  play(tab, 3)
  expect tab.is_visible("Mute the bell") and text_of(tab, "#alarm-status") == "Sounding"
}

test "the page and its sheets fit a phone" {
  tab = open_at(1100)
  tab.resize(360, 740)
  expect not tab.overflows_horizontally(css("html"))
  for opener in ["Study Cosmo", "Reports", "How to play"] {
    tab.click(opener)
    expect not tab.overflows_horizontally(css("dialog"))
    tab.click("Close")
  }
}

test "nothing that can be pressed breaks the page" {
  set_time_limit(120s)
  open_at(each(192, 1005, 4029)).run_random_steps(40)
}
