import test_tabs { css }
import ../playing { open_at, play, text_of }
import ../rules/diaries { nell }
import ../rules/moments { nell_tires }

with test_tabs

test "only a tired clam is drawn with eyelids, in the scene and in its row" {
  tab = open_at(nell_tires - 1)
  expect text_of(tab, "#clock") == "Tuesday 09:30" and tab.count(css(".eyelid")) == 0
  play(tab, 1)
  expect tab.count(css(".station .tint-{nell} .eyelid")) == 2
  expect tab.count(css("#clam-{nell} .eyelid")) == 2 and tab.count(css(".eyelid")) == 4
}
