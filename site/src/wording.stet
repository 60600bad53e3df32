// The game's sentences.
import ./rules/advice { Advice, Driver, advise }
import ./rules/commission { Commission, Flaw, Goal }
import ./rules/play { Play }
import ./rules/tally { Tally, count_seats }

// Panes are called A to Z, and then by number.
pub fn pane_name(pane: Int) -> Text {
  if pane < 26 { "ABCDEFGHIJKLMNOPQRSTUVWXYZ"[pane..pane + 1] } else { "{pane + 1}" }
}

pub fn warning(flaw: Flaw, at_bell: Tally) -> Text {
  claim result.ends_with(if flaw == :too_few { "too few" } else { "too many" })

  "{at_bell.total()} at the bell: {flaw.words}"
}

// How the panes measure up to the round's limits, for the checklist.
pub table crack_standing(cracks: Int, waiting: Int) -> Text {
  _ | 0 => "{cracks} will crack"
  0 | _ => "{waiting} to divide"
  _ | _ => "{cracks} will crack, {waiting} to divide"
}

pub table goal_title(goal: Goal) -> Str {
  :upset => "Make the minority win"
  :fair  => "Make it fair"
}

pub fn score(seats: Tally) -> Text { "ruby {seats.ruby}, amber {seats.amber}" }

pub fn wanted_result(order: Commission) -> Text {
  match order.goal {
    :upset => "Give amber the most panes"
    :fair => "Give ruby {order.fair_seats().ruby} and amber {order.fair_seats().amber}"
  }
}

table words_for(said: Advice) -> Text {
  :leave_the_frame      => "Press on the frame to call the bead round. Press on the glass to lead it across."
  :close_a_pane         => "Lead the bead on to the frame to close a pane."
  :close_no_more        => "That's every pane, so don't close another."
  :wait_for_the_bell    => "That's every pane. Leave the bead on the frame, and wait or hurry to the bell."
  :too_many_panes       => "As things stand, that's too many panes. Start again?"
  :will_crack(pane)     => "As things stand, pane {pane_name(pane)} will crack. Start again?"
  :watch_the_apprentice => "The apprentice has the bead. Steer to take over."
  :watch_the_glazier    => "The master glazier has the bead. Hurry skips ahead to the result."
}

// What to do next, while the bead is running.
pub fn advice(current: Play, driver: Driver) -> Text {
  claim never panics

  // Only the player is told to wait, and not while the bead is laying lead, the number of panes is
  // wrong, or a pane would crack.
  spec flaws = current.flaws()
  spec to_cut = current.commission.panes - current.glass.panes.count
  claim (result == "That's every pane. Leave the bead on the frame, and wait or hurry to the bell.")
    == (driver is :player
      and current.bead.is_on_frame()
      and to_cut == 0
      and flaws.all(it => it is none))

  // Neither the glazier's route nor a plan that's forecast to win is ever given up.
  spec may_lose = driver is not :glazier | :apprentice(some(:won))
  claim if driver is :glazier { result.starts_with("The master glazier has the bead.") }
  claim if driver is :apprentice(some(:won)) {
    result == "The apprentice has the bead. Steer to take over."
  }

  claim result.ends_with("Start again?")
    == (may_lose and (to_cut < 0 or (any it in flaws { is_past_dividing(it, to_cut) })))

  // In any other try, the first pane that dividing can't mend is named, wherever the bead is, and
  // no other.
  claim result.starts_with("As things stand, pane")
    == (may_lose and (any it in flaws { is_past_dividing(it, to_cut) }))
  claim every pane, it in flaws {
    if may_lose
        and is_past_dividing(it, to_cut)
        and (every earlier in 0..pane { not is_past_dividing(flaws[earlier], to_cut) }) {
      result == "As things stand, pane {pane_name(pane)} will crack. Start again?"
    }
  }

  // More lead can turn a pane to solder, so nobody is told that a try is lost for certain.
  claim if result.ends_with("Start again?") { result.starts_with("As things stand, ") }

  words_for(advise(current, driver))
}

// With too many panes, the advice is about those, whatever cracks.
spec fn is_past_dividing(flaw: Flaw?, to_cut: Int) -> Bool {
  match flaw {
    some(:too_few) => to_cut >= 0
    some(:too_many) => to_cut == 0
    none => false
  }
}

pub data Outcome { headline: Text, reason: Text }

// The result at the bell.
pub fn outcome(current: Play) -> Outcome {
  claim never panics

  spec verdict = current.commission.judge(current.tallies())
  claim (result.headline == "Too few panes")
    == (current.glass.panes.count < current.commission.panes)
  claim (result.headline == "Too many panes")
    == (current.glass.panes.count > current.commission.panes)
  claim (result.headline == "The glass cracked") == (verdict == :cracked)
  claim (result.headline is "No upset this year" | "That wasn't fair") == (verdict == :wrong_result)
  claim (result.headline is "Amber steals it!" | "Fair and square!") == (verdict == :won)
  claim if result.headline is "Amber steals it!" | "No upset this year" {
    current.commission.goal == :upset
  }

  claim if result.headline is "Fair and square!" | "That wasn't fair" {
    current.commission.goal == :fair
  }

  (order, tallies) = (current.commission, current.tallies())
  panes_went = "The panes went {score(count_seats(tallies))}."
  (headline, reason): (Text, Text) = match (order.judge(tallies), order.goal) {
    (:won, :upset) => (
      "Amber steals it!",
      "{panes_went} Only {order.voters.amber} of {order.voters.total()} voted amber.",
    )
    (:won, :fair) => ("Fair and square!", "{panes_went} That's each colour's share of the town.")
    (:wrong_result, :upset) => ("No upset this year", "{panes_went} Amber needed more than ruby.")
    (:wrong_result, :fair) =>
      ("That wasn't fair", "{panes_went} Fair would be {score(order.fair_seats())}.")
    (:wrong_pane_count, _) => (
      if tallies.size < order.panes { "Too few panes" } else { "Too many panes" },
      "The town asked for {order.panes} panes, and got {tallies.size}.",
    )
    (:cracked, _) => (
      "The glass cracked",
      "Each pane had to hold {order.fewest()} to {order.most()} people, and {current.crack_count()} didn't.",
    )
  }

  Outcome { headline, reason }
}
