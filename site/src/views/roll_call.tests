import test_tabs { BrowserTab, css, role }
import ../playing { open_at, text_of }
import ../rules/calendar { Shift, arrival }
import ../rules/diaries { all_at, all_left_to_porter, mabel, otto, pearl }
import ../rules/quirk { Quirk }
import ../rules/watch { Order }

with test_tabs

// Pearl rests all week, and of the two guesses only Otto's is right.
fn open_first_report() -> BrowserTab {
  rests = Shift.all.map(shift => Order.rest(pearl, shift, true))
  others = [Order.set_dials(3, 4), :guess(otto, Quirk.glutton), :guess(mabel, Quirk.jumpy)]
  open_at(calendar.week, all_left_to_porter() + all_at(arrival, rests) + all_at(arrival, others))
}

test "a report tells of an untested clam, one that cried wolf, and just the confirmed quirks" {
  tab = open_first_report()
  expect text_of(tab, "#summary")
    == "4 of 8 clams earned their keep. The town's trust went from 40 to 36."
  expect text_of(tab, "tbody tr:nth-child(3) td") == "Pearl | 26 | 0 | 0 | 0 | Not put to the test"
  expect text_of(tab, "tbody tr:nth-child(8) td") == "Cosmo | 126 | 3 | 0 | 4 | Cried wolf"
  expect text_of(tab, "tbody tr:nth-child(2) .portrait > :is(b, small)") == "Otto | Glutton"
  expect tab.count(css(".portrait small")) == 1
}

test "a report's heading sorts its rows, and a second press sorts them the other way" {
  tab = open_first_report()
  tab.click(role(:button, "False alarms"))
  expect text_of(tab, ".portrait b") == "Mabel | Otto | Pearl | Nell | Basil | Gus | Ida | Cosmo"
  tab.click(role(:button, "False alarms"))
  expect text_of(tab, ".portrait b") == "Ida | Cosmo | Gus | Basil | Mabel | Otto | Pearl | Nell"
}
