// What to advise while the bead is running. Its words are in ../wording.stet, and so are its
// claims, since they're about what the player reads.
import ./commission { Verdict }
import ./play { Play }

// Who has the bead. The apprentice knows what its plan is forecast to come to.
pub type Driver = player | apprentice(forecast: Verdict?) | glazier

pub type Advice =
  | leave_the_frame
  | close_a_pane
  | close_no_more
  | wait_for_the_bell
  | too_many_panes
  | will_crack(pane: Int)
  | watch_the_apprentice
  | watch_the_glazier

pub fn advise(current: Play, driver: Driver) -> Advice {
  match driver {
    :player => reason_to_start_again(current) else next_step(current)
    // A winning plan may look lost on the way, until a later line turns a pane to solder.
    :apprentice(some(:won)) => :watch_the_apprentice
    :apprentice(_) => reason_to_start_again(current) else :watch_the_apprentice
    :glazier => :watch_the_glazier
  }
}

fn reason_to_start_again(current: Play) -> Advice? {
  (made, wanted) = (current.glass.panes.count, current.commission.panes)
  if made > wanted { return Advice.too_many_panes }

  // A pane with too many people can still be divided, as long as there are panes to cut.
  failing = try current.warnings().find_where(flaw => {
    if made == wanted { flaw is not none } else { flaw is some(:too_few) }
  })

  Advice.will_crack(failing)
}

fn next_step(current: Play) -> Advice {
  has_every_pane = current.glass.panes.count == current.commission.panes
  match (has_every_pane, current.bead.is_on_frame()) {
    (false, true) => :leave_the_frame
    (false, false) => :close_a_pane
    (true, false) => :close_no_more
    (true, true) => :wait_for_the_bell
  }
}
