// What the panel offers before the lead is poured.
import icons { Icon }
import ./game
import ./hints { Hints }
import ./plan_summary { PlanSummary }
import ./pinboard
import ./rehearsal

pub view Planning() {
  <div class="actions">
    <PlanSummary/>
    <Rehearsal/>
    <div class="buttons pouring">
      <button class="primary" autofocus on.click={game.drive()}>
        <Icon name={icons.flame}/>"Pour the lead"
      </button>
      if pinboard.has_pins {
        <button on.click={game.hand_to_apprentice()}>"Hand it to the apprentice"</button>
      }
    </div>
    <Hints/>
    if game.round_number == 0 {
      <p class="advice">
        "Once you pour, click or drag to steer the glowing bead, whose trail cuts the glass. "
        "Each pane goes to its majority at the bell, and the outlines show where the marchers will be by then."
      </p>
    }
  </div>
}

view Rehearsal() {
  live percent = (rehearsal.time * 100.0).round().to_int_clamped(0, 100)
  live toggle_label = if rehearsal.is_running { "Stop the rehearsal" } else { "Run the rehearsal" }

  <div class="rehearsal">
    <p>
      <strong>"Rehearsal. "</strong>
      if @percent == 100 {
        "This is where they'll be at the bell."
      } else {
        "Watch where everyone goes."
      }
    </p>
    <button class="ghost icon" aria-label={@toggle_label} on.click={rehearsal.toggle()}>
      <Icon name={if rehearsal.is_running { icons.pause } else { icons.play }}/>
    </button>
    <input
      type="range"
      aria-label="Time of day"
      min="0"
      max="100"
      value={@percent}
      on.input={rehearsal.hold_at(F64(value) / 100.0)}
    />
    <Icon name={icons.bell}/>
  </div>
}
