// How to play.
import widgets/dialog
import widgets/shortcuts
import ./game
import ./keys
import ./rules/plan { most_pins }
import ./rules/play { notice_seconds }

pub view Help(on.close) {
  <dialog.Dialog aria-label="How to play" class="help" on.close={on.close()}>
    <h2 tabindex="-1" autofocus>"How to play"</h2>
    <p>
      "The town is voting on next year's banners. Your trail of lead divides it into panes. "
      "Each pane goes to the colour that has more people in it "
      <strong>"when the bell rings"</strong>
      ", and a tied pane goes to nobody."
    </p>
    <h3>"Steering"</h3>
    <p>
      "The bead never stops, but it leaves no line while it runs round the frame. "
      "Hold the pointer on the frame to call it there, and then drag or click on the glass to lead it across."
    </p>
    <p>
      "With keys, "
      <kbd>"↑"</kbd>
      " leaves the frame, and "
      <kbd>"←"</kbd>
      " and "
      <kbd>"→"</kbd>
      " turn."
    </p>
    <h3>"Plans"</h3>
    <p>
      "Before you pour, click or tap the window to place up to {most_pins} pins, and drag one to move it. "
      "You'll see the line that the bead would lay from pin to pin, and a forecast of the result at the bell. "
      "Each round keeps its own plan."
    </p>
    <p>
      "Pour the lead, and the plan stays as a green guide for you to drive. "
      "Or hand it to the apprentice, who drives it exactly, for one star at most. Steer to take over."
    </p>
    <p>
      "With keys, "<kbd>"K"</kbd>" puts a cursor on the window. The arrows move it, finely with "
      <kbd>"Shift"</kbd>", and "<kbd>"Enter"</kbd>" adds a pin. "
      <kbd>"N"</kbd>
      " lifts each pin in turn, for the arrows to carry and "
      <kbd>"Enter"</kbd>
      " to put down."
    </p>
    <h3>"Cracks"</h3>
    <p>
      "A pane with too many or too few people cracks at the bell, and that loses the round. "
      "It shows a warning from the moment that you close it, unless it's waiting to be divided."
    </p>
    <p>
      "While you still have panes to cut, one with too many people is only waiting. "
      "It has no warning, and the checklist counts it as "
      <strong>"“to divide”"</strong>
      ". If it's still too full when you close the last pane, or when the countdown shows {notice_seconds}, it gets its warning then. "
      "Dividing it before the bell still saves it."
    </p>
    <h3>"Small loops and thin strips"</h3>
    <p>
      "A large piece of glass is a pane, unless it's only a thin strip. "
      "A tiny or thin one is a pane too, if at least the round's fewest people ({game.current.commission.fewest()} this time) will stand on it at the bell. "
      "Otherwise it fills with solder. People on lead or solder don't help to make a pane, but they count in the nearest one."
    </p>
    <p>"Lead can't be lifted, but cutting an unwanted pane down to scraps turns it to solder."</p>
    <h3>"Shortcuts"</h3>
    <shortcuts.Sheet commands={keys.commands}/>
    <footer><button on.click={on.close()}>"Close"</button></footer>
  </dialog.Dialog>
}
