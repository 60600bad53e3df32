// What the panel shows once the bell has rung.
import fields
import icons { Icon }
import extra/data_table
import ./brief { RoundName }
import ./camera { Shot }
import ./checklist { ChecklistRow }
import ./game
import ./rules/play { Play }
import ./rules/stars
import ./toolbar
import ./wording

pub view Result() {
  live outcome = wording.outcome(game.current)

  <div class="brief">
    <hgroup>
      <RoundName/>
      <h2>{@outcome.headline}</h2>
    </hgroup>
    <p id="reason">{@outcome.reason}</p>
    if game.earned.is_won and not game.is_watching { <Awards/> }
  </div>
  <NextSteps/>
  <div class="actions">
    <div class="segmented" role="group" aria-label="Look at">
      for shot in Shot.all {
        <button aria-pressed={camera.shot == shot} on.click={camera.choose(shot)}>
          {shot.title}
        </button>
      }
    </div>
    <Returns/>
  </div>
}

view Awards() {
  live even = stars.even_range(game.current.commission)
  live evenness = if game.earned.is_even {
    "earned"
  } else if game.deserved.is_even {
    "not earned"
  } else {
    "missed"
  }

  <ul class="checklist awards">
    <ChecklistRow icon={icons.star} is_met={game.earned.is_won} standing="earned">
      "Win the round"
    </ChecklistRow>
    <ChecklistRow icon={icons.star} is_met={game.earned.is_even} standing={@evenness}>
      "With {@even.0} to {@even.1} people in each pane"
    </ChecklistRow>
    <ChecklistRow
      icon={icons.star}
      is_met={game.earned.is_thrifty}
      standing="{stars.feet_used(game.current)} used"
    >
      "With at most {stars.feet_allowed(game.round.route)} feet of lead"
    </ChecklistRow>
  </ul>
  if game.pourer == :apprentice { <p>"Drive it yourself for the other stars."</p> }
}

fn go_on() {
  if game.has_next_round { game.open_round(game.round_number + 1) } else { toolbar.show(:towns) }
}

view NextSteps() {
  live can_go_on = game.earned.is_won and not game.is_watching

  <div class="buttons next-steps">
    if @can_go_on {
      <button class="primary" autofocus aria-describedby="reason" on.click={go_on()}>
        if game.has_next_round { "Next round" } else { "See all your stars" }
        <Icon name={icons.arrow_right}/>
      </button>
    }
    <button
      class.primary={not @can_go_on}
      autofocus={not @can_go_on}
      aria-describedby="reason"
      on.click={game.restart()}
    >
      <Icon name={icons.rotate_ccw}/>
      if game.is_watching { "Your turn" } else { "Try again" }
    </button>
  </div>
}

pub data PaneReturn { pane: Text, ruby: Int, amber: Int, result: Text }
pub PaneReturn is fields.Fields

fn pane_returns(current: Play) -> List<PaneReturn> {
  var rows = List<PaneReturn>()
  for pane, votes in current.tallies() {
    var went_to: Text = votes.leader()?.title else "Tied"
    if current.commission.flaw(votes) is some(flaw) { went_to += ", {flaw.words}" }
    rows.push(PaneReturn {
      pane: wording.pane_name(pane),
      ruby: votes.ruby,
      amber: votes.amber,
      result: went_to,
    })
  }

  rows
}

view Returns() {
  live columns = [
    data_table.column("pane", "Pane", sortable: false, width: 56),
    data_table.column("ruby", "Ruby", sortable: false, width: 72, numeric: true),
    data_table.column("amber", "Amber", sortable: false, width: 72, numeric: true),
    data_table.column("result", "Result", sortable: false, width: 140),
  ]
  live count =
    data_table.table(pane_returns(game.current), row => row.pane, @columns, is_paged: false)

  <data_table.Table table={@count} label="The count" cards={false} class="returns"/>
}
