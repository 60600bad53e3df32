import ./game
import ./keys
import ./planning { Planning }
import ./stage { Stage }

view Page() {
  <main class="dark" on.keydown={keys.key_down(event)} on.keyup={keys.key_up(event)}>
    <div class="stage"><Stage/></div>
    <div class="panel">
      <h1>"Lead Lines " <small>"Before the Bell"</small></h1>
      <p role="timer">{game.seconds_left}</p>
      <p class="pane-count">{game.current.glass.panes.count}</p>
      if game.phase == :planning {
        <Planning/>
      }
    </div>
  </main>
}
