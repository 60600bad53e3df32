// What the round asks for, and how the window measures up so far.
import icons
import ./checklist { ChecklistRow }
import ./game
import ./pinboard
import ./rules/play { Play }
import ./rules/rounds
import ./rules/tally { count_seats }
import ./wording

pub view RoundName() {
  <p class="round-name">
    "Round {game.round_number + 1} of {rounds.all.size} · {game.current.town.name}"
  </p>
}

pub view Brief() {
  live voters = game.current.commission.voters

  <div class="brief">
    <hgroup>
      <RoundName/>
      <h2>{wording.goal_title(game.current.commission.goal)}</h2>
    </hgroup>
    <p class="story">{game.current.town.story}</p>
    <p class="voters">
      <span class="ruby" style.flex-grow={@voters.ruby}>"◆ {@voters.ruby} vote ruby"</span>
      <span class="amber" style.flex-grow={@voters.amber}>"● {@voters.amber} vote amber"</span>
    </p>
    match pinboard.shown_forecast {
      some(forecast) => <Checklist shown={forecast.play}/>
      none => <Checklist shown={game.current}/>
    }
  </div>
}

view Checklist(shown: Play) {
  live order = shown.commission
  live panes = shown.glass.panes.count
  live cracks = shown.crack_count()
  live waiting = shown.waiting_count()
  live seats = count_seats(shown.tallies())
  live is_forecast = game.phase == :planning

  <ul class="checklist">
    <Condition
      is_met={@panes == @order.panes}
      standing={if @is_forecast { "{@panes} planned" } else { "{@panes} so far" }}
    >
      "Cut the glass into {@order.panes} panes"
    </Condition>
    <Condition
      is_met={@cracks == 0 and @waiting == 0}
      standing={wording.crack_standing(@cracks, @waiting)}
    >
      "Put {@order.fewest()} to {@order.most()} people in each"
    </Condition>
    <Condition
      is_met={@order.is_met_by(@seats)}
      standing={if @is_forecast { wording.score(@seats) } else { "now {wording.score(@seats)}" }}
    >
      {wording.wanted_result(@order)}
    </Condition>
  </ul>
}

// While planning, only a forecast has anything to measure.
view Condition(is_met: Bool, standing: Text, children: view()) {
  live is_measured = game.phase != :planning or pinboard.shown_forecast is not none

  <ChecklistRow
    icon={if is_met { icons.circle_check } else { icons.circle_dashed }}
    is_met={is_met}
    standing={if @is_measured { standing } else { none }}
  >
    children()
  </ChecklistRow>
}
