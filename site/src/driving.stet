// What the panel offers while the bead is running.
import icons { Icon }
import ./game
import ./wording

pub view Driving() {
  <div class="actions">
    <p class="countdown" class.urgent={game.is_in_final_seconds}>
      <strong role="timer">{game.seconds_left}</strong>
      if game.seconds_left == 1 { " second to the bell" } else { " seconds to the bell" }
    </p>
    <div class="buttons">
      <button autofocus on.click={game.toggle_pause()}>
        if game.phase == :paused {
          <Icon name={icons.play}/>"Carry on"
        } else {
          <Icon name={icons.pause}/>"Pause"
        }
      </button>
      <button
        aria-pressed={game.is_hurrying}
        disabled={game.phase == :paused}
        on.click={game.toggle_hurry()}
      >
        <Icon name={icons.fast_forward}/>"Hurry"
      </button>
      <button on.click={game.restart()}><Icon name={icons.rotate_ccw}/>"Start again"</button>
    </div>
    <p class="advice" role="status">{wording.advice(game.current, game.driver)}</p>
  </div>
}
