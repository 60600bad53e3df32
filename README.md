# Lead Lines Before the Bell

This is a browser game about drawing voting districts. A stained glass town is voting on next year's banners, and you steer a bead of molten lead whose trail divides it into panes. The ruby and amber residents are off following bands and queuing for cake, so you have to drive for where they'll be when the bell rings. You play each of six towns twice with the same crowd, once to make the minority win and once to make it fair.

It's written in Stet, whose pages are experimental. To start it, run this in the project's folder, and open the address that it prints.

    stet run --watch

## Win round 1

Little Pewter has 16 ruby voters and 11 amber, and asks for three panes, of which amber must win the most. Start on a freshly loaded page. If you've played before, press "Towns", choose Little Pewter's "Make the minority win", and clear any pins.

1. Press K, which puts a cursor in the middle of the window.
2. Press → 5 times, and then Enter, to place a pin.
3. Press → 15 times, and then Enter.
4. Press ← 6 times, ↓ twice, and then Enter. The panel says "Forecast: Amber steals it!"
5. Press A, and the apprentice drives your plan. The bell rings in 35 seconds.

The result is "Amber steals it!", with one star. The band has led eight ruby voters into pane C, where their votes are wasted.

| Pane | Ruby | Amber | Result |
|-|-|-|-|
| A | 3 | 5 | Amber |
| B | 2 | 6 | Amber |
| C | 11 | 0 | Ruby |

## How to play

Read the town's story, and watch the rehearsal or drag its slider to see where everyone goes. Then press "Pour the lead". The bead leaves no line while it runs round the frame.

- With a mouse or a finger, hold on the frame to call the bead there. Drag or click on the glass to lead it across.
- With keys, ↑ leaves the frame, and ← and → turn. P pauses, B hurries to the bell, R starts again, M mutes and ? explains.
- Lead can't be lifted, but cutting an unwanted pane down to scraps turns it to solder.
- If you're stuck, chalk a winning route on the glass (C), or watch the glazier drive it.

You can make a plan before you pour. Click or tap the window to add numbered pins, and drag one to move it. The window shows the line that the bead would lay, with its panes, and the panel forecasts the result. Then either pour, and follow the plan's green thread yourself, or "Hand it to the apprentice" (A).

"Undo" (Z) takes back a change, and "Clear" removes every pin. K or Tab gives you a cursor, which the arrows move, finely with Shift, and Enter or Space adds a pin there. N lifts each pin in turn, and Shift+N goes backward. The arrows then carry it, Enter puts it down and Escape puts it back.

A win earns a star, and even panes and thrift with lead each earn another. Chalk costs nothing, the glazier's wins earn you nothing, and a try that the apprentice began earns one star at most. Stars are kept in the browser, and every round is open from the start.

## The rules that must always hold

These are proved for any town and any steering, except where they say otherwise. The proofs don't cover the page, so taking your input, showing the answers and saving them are only tested. The glass is a grid that's 200 cells across, and a tick is a sixtieth of a second.

### Counting and winning

- **Everyone counts exactly once,** in the pane where they stand at the bell, so the tallies add up to the town's roll for each colour. Anyone in the window who's on lead or solder counts in the nearest pane, however small. That's measured to the centres of its cells, and a tie may go either way.
- **Nobody changes their vote.**
- **A round is won** just when it has exactly the panes that it asks for, none cracks, and the vote is right. A pane goes to its majority, or to nobody if it's tied. The minority, which is always amber, wins if it has more panes than ruby. A result is fair if each colour has its share of the panes, to the nearest pane.
- **The headline names the first thing that's wrong:** the number of panes, then a crack, then the vote.
- **A loss earns no star,** and the apprentice's win earns one. Knowing who began a try is only tested.
- **Every round can be won by a route you could really drive.** This is only tested.

### Cracks and warnings

- **A pane cracks** just when it holds under half of an equal share of the town at the bell, or over one and a half shares. Its people still count, and a winning window never has an empty pane.
- **A pane that would crack has a warning, unless it's waiting to be divided.** It has one from the moment that it closes, or that its wait ends. Warnings go by who'll be there at the bell, so no sound pane has one, and each says rightly "too few" or "too many".
- **A pane waits** just when it has too many people, there are panes still to cut, and the countdown shows more than 10. So nothing waits in a result or a forecast, and a window with a waiting pane would lose anyway, as it stands. Dividing the pane before the bell saves it, even once the wait is over.
- **Every crack has had fair warning** since the countdown showed 10, or since the last lead was laid if that's later. Nothing else changes a warning, so a late one comes from the player's own lead.
- **The checklist** counts warned panes as "will crack" and waiting ones as "to divide". Together they're all that would crack if no more lead were laid.

### Lead and glass

- **The bead never stops, jumps or leaves the window.** It moves from 0.59 to 2 cells a tick. Which way it goes is only tested.
- **The lines are the lead.** There's lead just in the frame, under the lines and in their joints. It's only ever added, and only where the bead lays it or makes a joint. A line skips no cell, and runs from the frame to the frame or to the bead.
- **What's seen to touch is joined.** A line is one cell wide and is drawn three wide. Wherever it's drawn touching a line or the rim, lead runs across in a joint. The proof leaves out points that the rim hides.
- **Lead divides the glass, and nothing else does.** Cells of glass that lie side by side are never in different panes, and cells that lead has cut apart are never in the same one.
- **A piece is a pane if it's large, or has its people.** A large one has at least 350 cells, about a hundredth of the window, and room for an upright square of 5 by 5. Any other needs the round's fewest people (the 5 of "Put 5 to 13 people in each") to stand on its own glass at the bell, and otherwise fills with solder. This holds at every tick, as lead divides a piece, wears it down or covers someone's place. So a small pane is one even while it's empty, a passing crowd makes none, and a small or thin one is never warned of having too few. A window that's all solder counts as one pane.

### Advice

- **The advice never gives up** while the glazier has the bead, or while the apprentice has it and the plan is forecast to win. That it's told the right driver and forecast is only tested.
- **Otherwise it asks "Start again?"** just when there are too many panes, or it names one that will crack. That begins "As things stand", since more lead may still win the try.
- **The pane that it names** is the first with a warning once every pane is cut, and before that the first with too few people, wherever the bead is. With too many panes it names none.
- **It tells you to wait for the bell** just when you have the bead, it's on the frame, the number of panes is right and none would crack. The vote may still go against you.

### Plans and safety

- **The forecast is what the apprentice will make,** at any frame rate, unless you take over. The try ends with the same lines, counts, cracks, headline and feet of lead.
- **A plan has at most 40 pins,** each on the glass or the frame, and a pin is refused just when it's full. Adding or moving one changes no other. Saved pins are all kept if they keep this rule, and otherwise all dropped.
- **Undo takes back each change that it remembers.** With none left, it removes the last pin. A refused pin, or a move that ends where it began, isn't a change.
- **No steering makes a round's rules panic,** from setting it up to its words and stars. Each tick, verdict and forecast comes to an end.

A town has someone for each pane, and no more people than the grid has cells. That isn't proved, but is checked as each town is made, when the page is built.

## The other rules, which are only tested

### Driving

- A pause alone never changes where the bead goes. A click's aim stands, and whatever is still down steers on, unless it's let go meanwhile. A press or a key that begins during a pause does nothing, and a pause ends a hurry. Leaving for another window pauses and lets go, but keeps the aim.
- A warning is drawn as fractures and a tag, whoever has the bead, and while hurrying or paused. The checklist's line about people is ticked only when no pane is warned or waiting.
- Mute silences everything at once, even a bell that's ringing or a fanfare that's due. Unmuting replays nothing.

### Planning

- A pin goes on the frame wherever a press would call the bead there. A click adds one even on top of another. A drag moves the nearest, or the latest of a stack, and from bare glass it adds one where it ends.
- The bead aims at each pin until it's reached, as the glazier does, and then carries on unsteered. Only lead that's laid by the bell counts, and the forecast names the first pin that's missed.
- Glow and counts follow the rehearsal's time, but warnings, the checklist and the forecast are about the bell. Adding or moving a pin stops the rehearsal at the bell, for that try.
- The forecast judges evenness and thrift each by itself, so a losing plan can meet them. A plan earns nothing until it's driven.
- While a pin is being moved, the window shows just the line, and there's no forecast. Pouring, Undo, Clear or an interrupted touch puts that pin back first.
- From the pour to the bell, the plan is a guide that cuts nothing and can't be edited. "Watch the glazier" hides it.
- A press on the canvas or a steering key takes the bead from the apprentice for the rest of the try, unless the game is paused. Until then, any advice but "Start again?" is that the apprentice has the bead.
- Undo remembers every change since you came to the round, through any number of tries.
- Each round's plan is kept in the browser, and a damaged one costs no stars and no other plan. If another tab changes it, this one takes it up, though not in the middle of a try, and forgets what it could undo.

### Labels and small screens

- The label of a pane under 1,000 cells stands clear of its glass, with its warning, and goes a little further to avoid another small pane. Staying whole on the canvas and clear of other labels comes first. A label that has moved has a thread back.
- A label fades while a resident or a band is under it, but its letter and figures stay solid. Pins are drawn over labels.
- With no pins, the story and "Pour the lead" are in view together on phones down to 320 by 568, either way up. At 400% zoom, the story takes a scroll.
- On an upright or short screen, a pin moves the story to the end of the panel, where it can take a scroll, and pouring hides it. At 390 by 800, the window, the forecast, Undo and both ways to pour are in view together. Smaller screens may need a scroll.
- From the pour to the bell, those phones and one that's 375 by 553 show the window, the checklist, the countdown, Pause and the advice together. On the shortest, the round's name and voters go below them.
- A result opens on its headline and reason, and its buttons stay at the foot of the panel until you scroll past them.

## How the rest is tested

`stet prove` proves the claims, and `stet test` runs the tests, which need Chromium for the page.

- The tests drive each round's route for three stars, and none raises a warning. None would win if the crowd stood still, or would win the town's other round. A clumsy simulated player with a pointer, and another with only keys, each win every round twenty times in twenty, with over five seconds to spare. The real page is won in the first round by clicks, by keys and by the example above, and in the last by clicks.
- The proofs are about cells, so tests check that people count on the side of a line where they're seen, unless they're under it or on solder. A line that just clears another, or the rim, closes nothing.
- Tests check that the bead goes where it's steered and reaches any aim within eight seconds, and that the green thread is the forecast's own line. They also check where everyone walks, that they stay in the window, the stars for evenness and thrift, and the figures in a warning or a result.
- The page's words are read back, and its canvas is checked by a few pixels at a time, so no label is read digit by digit. Labels are tested for up to eight panes on a phone that's 360 pixels wide, and the layout on 21 emulated phones. Tests check when each sound is due.

Nobody has listened to the sounds, or tried a real phone or any browser but Chromium. Speed was measured by hand. With 40 pins in round 11, a drag adds about 5 ms of script to a frame, and the forecast takes about 0.3 s after the release.

## Known limits

- Two lines can miss each other by less than a pixel, so what looks like two panes counts as one. Trust the checklist.
- A second finger on the canvas takes the bead from the one that's steering.
- There's no redo, and a cleared plan is lost for good once you reload or go to another round.
- Pins can hide labels, warnings and each other. With far too many panes, labels overlap and the game slows down.
- On a small phone, Clear can push Undo out of view, and the count at the bell has to be scrolled sideways to show why a pane cracked.
- On some phones, "Next round" appears where Pause and Hurry were, so a late tap can press it.
- K and N go by the letter that's typed, so they do nothing on a Russian keyboard layout, for instance. Tab still gets the cursor, but no other key lifts a pin.
- If the browser suspends the sound, as a phone may for a call, it can stay off until you reload.

## The code

| In site/src/ | What's there |
|-|-|
| rules/ | This is the game and its claims, with no vars or views. Start at play.stet, or for plans at plan.stet and forecast.stet. The levels are in towns.stet and routes.stet, and a changed town may need a new route. The longer lemmas are in rules/proofs/. |
| wording | This has the advice's and the result's sentences, and the claims about them. |
| paint/ | This draws the canvas. Start at picture.stet. |
| game, pinboard, rehearsal, camera, progress, saved_plans, sound | These hold the state. |
| stage, keys, pin_keys, speaker | These run the frames, the input and the browser's audio. |
| app, and the rest | These are the panel and the dialogs. |
| helpers/ | The page's tests share these, to act as a player and to read the panel and the canvas. Helpers that need no page are in rules/helpers.tests. |

Keep each spec function and slow model apart from the code that it checks, however alike they look.

The page uses Stet's look, icons, dialog, tooltips, shortcuts and data_table. It leaves out tabs, since "The square" and "The window" move a camera and have no panels, and toasts, since advice has to stay in view beside the glass. The steering keys bypass shortcuts, which doesn't hear a key being let go, and so do the cursor's, which apply only while the window has the focus.
