// What the panel says about the plan.
import icons
import ./checklist { ChecklistRow }
import ./game
import ./pinboard
import ./rules/plan { most_pins }
import ./rules/stars
import ./wording

pub view PlanSummary() {
  <div class="plan-summary">
    <div class="forecast" role="status">
      if pinboard.shown_forecast is some(forecast) {
        <p class="headline" class.won={forecast.play.verdict() is some(:won)}>
          "Forecast: {wording.outcome(forecast.play).headline}"
        </p>
        if forecast.missed is some(pin) { <p>"The bell rings before pin {pin + 1}."</p> }
      } else if pinboard.is_carrying {
        <p>"Put the pin down for a forecast."</p>
      } else {
        <p>
          "Click or tap the window to place a pin."<span class="wide-only">" Or press K."</span>
        </p>
      }
      if pinboard.has_refused {
        <p class="refusal">"A plan has at most {most_pins} pins."</p>
      }
    </div>
    <div class="buttons">
      <button disabled={not pinboard.can_undo} on.click={pinboard.undo()}>"Undo"</button>
      <button disabled={not pinboard.has_pins} on.click={pinboard.clear()}>"Clear"</button>
    </div>
    if pinboard.has_pins { <Aims/> }
  </div>
}

// What the other two stars ask for.
view Aims() {
  live even = stars.even_range(game.current.commission)
  live is_even = pinboard.shown_forecast.map(it => stars.has_even_panes(it.play))
  live is_thrifty = pinboard.shown_forecast.map(it => stars.spares_lead(it.play, game.round.route))
  live used = pinboard.shown_forecast.map(it => "{stars.feet_used(it.play)} used, ") else ""

  <ul class="checklist aims">
    <ChecklistRow
      icon={icons.star}
      is_met={@is_even is some(true)}
      standing={@is_even.map(met_or_not)}
    >
      "{@even.0} to {@even.1} people in each pane"
    </ChecklistRow>
    <ChecklistRow
      icon={icons.star}
      is_met={@is_thrifty is some(true)}
      standing={@is_thrifty.map(it => @used + met_or_not(it))}
    >
      "At most {stars.feet_allowed(game.round.route)} feet of lead"
    </ChecklistRow>
  </ul>
}

fn met_or_not(is_met: Bool) -> Text {
  if is_met { "met" } else { "not met" }
}
