// The game's sentences.
import ./rules/commission { Flaw }
import ./rules/tally { Tally }

// Panes are called A to Z, and then by number.
pub fn pane_name(pane: Int) -> Text {
  if pane < 26 { "ABCDEFGHIJKLMNOPQRSTUVWXYZ"[pane..pane + 1] } else { "{pane + 1}" }
}

pub fn warning(flaw: Flaw, at_bell: Tally) -> Text { "{at_bell.total()} at the bell: {flaw.words}" }

expect [0, 25, 26].map(pane_name) == ["A", "Z", "27"]
expect warning(:too_many, Tally { ruby: 10, amber: 6 }) == "16 at the bell: too many"
