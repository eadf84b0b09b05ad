import test_tabs { BrowserTab, css, role }
import ../playing { open_at, play, run_on, style_of, text_of }
import ../rules/moments { tue }

with test_tabs

fn guess(tab: BrowserTab, name: Str, quirk: Str) {
  tab.click("Study {name}")
  tab.click(quirk)
  tab.click("Close")
}

test "the notebook shows up to seven days of the chosen clam" {
  tab = open_at()
  tab.click("Study Ida")
  expect text_of(tab, ".day > span") == "Mon | Tue" and tab.count(css(".day .tint-4")) == 2
  tab.click(role(:tab, "Gus"))
  expect tab.is_visible("Gus, day by day") and tab.count(css(".day .tint-3")) == 2

  later = open_at(tue(8, 0, week: 2))
  later.click("Study Ida")
  expect text_of(later, ".day > span") == "Wed | Thu | Fri | Sat | Sun | Mon | Tue"
  expect style_of(later, "[aria-label$='Wednesday'] .paper").contains("translate: -200%")
  expect style_of(later, "[aria-label$='Tuesday'] .paper").contains("translate: -800%")
}

test "a right guess is confirmed at midnight, and labels that clam's closings" {
  tab = open_at(tue(23, 50))
  guess(tab, "Ida", "Sleepyhead")
  expect text_of(tab, "#clam-4 small") == "Sleepyhead?" and tab.count(css(".closing")) == 0
  play(tab, 1)
  expect text_of(tab, "#clam-4 small") == "Sleepyhead"
  expect tab.is_visible("The biologist confirms Sleepyhead for Ida.")
  expect text_of(tab, ".closing text") == "asleep | water!"
  expect tab.count(css("#clam-4 .why-startled")) == 2

  tab.click("Feed Ida")
  tab.click("Feed Gus")
  play(tab, 1)
  expect text_of(tab, ".thought") == "full"
  tab.click("Study Otto")
  expect tab.is_disabled("Sleepyhead") and text_of(tab, ".choice i") == "Ida"
}

test "a wrong guess is ruled out, and can't be made again" {
  tab = open_at(tue(23, 50))
  guess(tab, "Otto", "Jumpy")
  play(tab, 1)
  expect tab.is_visible("The biologist rules out Jumpy for Otto.")
  expect text_of(tab, "#clam-1 small") == "Guess quirk" and tab.count(css(".closing")) == 0
  tab.click("Study Otto")
  expect tab.is_disabled("Jumpy") and not tab.is_disabled("Glutton")
}

test "a guess that's pressed again is rubbed out" {
  tab = open_at(tue(23, 50))
  guess(tab, "Mabel", "Wakeful")
  guess(tab, "Mabel", "Wakeful")
  play(tab, 1)
  expect text_of(tab, "#clam-0 small") == "Guess quirk"
}

test "the notebook takes a guess and a rest, and only the last guess is marked" {
  tab = open_at()
  tab.click("Study Otto")
  tab.click("Jumpy")
  expect text_of(tab, "#marking")
    == "You've penciled in Jumpy. The biologist will mark it at midnight."
  tab.click("Glutton")
  tab.click(css("dialog [aria-label='Rest Otto 18–24']"))
  tab.click("Close")
  expect text_of(tab, "#clam-1 .rota button") == "duty | rest | duty | rest"

  later = run_on(tab, tue(23, 50))
  play(later, 1)
  expect later.texts(css(".entry span")).filter(news => news.contains("biologist"))
    == ["The biologist confirms Glutton for Otto."]
  later.click("Study Otto")
  expect text_of(later, "#marking") == "Confirmed: Glutton. The chart now says why Otto shuts."
}
