// The list of towns, from which any round can be chosen.
import widgets/dialog
import ./game
import ./progress
import ./rules/rounds
import ./wording

pub view Tour(on.close) {
  live total = rounds.all.sum(round => progress.best_stars(round))

  <dialog.Dialog aria-label="Towns" on.close={on.close()}>
    <hgroup>
      <h2>"The glazier's tour"</h2>
      <p>"{@total} of {3 * rounds.all.size} stars"</p>
    </hgroup>
    <div class="tour">
      for number, round in rounds.all key number {
        best = progress.best_stars(round)
        if round.goal == :upset {
          <h3>
            {round.town.name} <small>
              " {round.town.roll().size} people, {round.town.panes} panes"
            </small>
          </h3>
        }
        <button
          aria-label="{round.town.name}: {wording.goal_title(round.goal)}, {best.with_noun("star", "stars")}"
          aria-current={number == game.round_number}
          autofocus={number == game.round_number}
          on.click={
            game.open_round(number)
            on.close()
          }
        >
          {wording.goal_title(round.goal)}
          <span class="stars">"{"★".repeat(best)}{"☆".repeat(3 - best)}"</span>
        </button>
      }
    </div>
    <footer><button on.click={on.close()}>"Close"</button></footer>
  </dialog.Dialog>
}
