// Sentences that more than one view needs.
import ../rules/colony { names }
import ../rules/river { Berth }

// Joins words as in "Mabel, Otto and Ida".
pub fn listed(words: [Text]) -> Text {
  last = words.last() else return "none"
  if words.size == 1 { last } else { "{words[..words.size - 1].join(", ")} and {last}" }
}

pub fn named(berths: [Berth]) -> Text { listed(berths.map(berth => names[berth])) }

test named {
  []        => "none"
  [1]       => "Otto"
  [0, 7]    => "Mabel and Cosmo"
  [0, 1, 4] => "Mabel, Otto and Ida"
}

pub fn signed(change: Int) -> Text {
  if change < 0 { "−{-change}" } else { "+{change}" }
}
