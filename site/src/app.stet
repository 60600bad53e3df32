// A game about drawing voting districts on stained glass. README.md has a map of its files.
import ./brief { Brief }
import ./driving { Driving }
import ./game
import ./keys
import ./pin_keys { PinKeys }
import ./pinboard
import ./planning { Planning }
import ./result { Result }
import ./speaker { Speaker, WebAudio }
import ./stage { Stage }
import ./toolbar { Toolbar }

with Speaker = WebAudio {}

view Page() {
  <main class="dark" on.keydown={keys.key_down(event)} on.keyup={keys.key_up(event)}>
    <header>
      <h1>"Lead Lines " <small>"Before the Bell"</small></h1>
      <Toolbar/>
    </header>
    <div class="stage">
      <Stage/>
      if game.phase == :planning { <PinKeys/> }
      if game.phase == :paused { <p class="notice">"Paused"</p> }
    </div>
    // Each has a panel of its own, so that it starts scrolled to the top.
    match game.phase {
      :planning => <div
        class="panel planning"
        class.pinned={pinboard.has_pins}
        key={game.try_number}
      >
        <Brief/><Planning/>
      </div>
      :driving | :paused => <div class="panel running"><Brief/><Driving/></div>
      :rung => <div class="panel rung"><Result/></div>
    }
  </main>
}
