// Two kinds of help for a player who is stuck.
import icons { Icon }
import ./game

pub view Hints() {
  <div class="buttons">
    <button aria-pressed={game.shows_chalk} on.click={game.toggle_chalk()}>
      <Icon name={icons.pencil}/>"Chalk a route"
    </button>
    <button on.click={game.watch_glazier()}><Icon name={icons.eye}/>"Watch the glazier"</button>
  </div>
}
