# Lead Lines Before the Bell

A game on a 2D canvas. A stained glass town is voting on next year's banners, and you steer a bead of molten lead whose trail divides it into districts. The ruby and amber residents are off following bands, queuing for cake and fetching coats, so you have to drive for where they'll be at the bell. Each of six towns is played twice with the same crowd: once to make the minority win, and once to make it fair.

It's written in Stet, whose pages are experimental. It has only been tried in Chromium.

    stet run --watch    # serves the page, and prints its address
    stet prove          # proves the claims
    stet test           # runs the tests, of which the page's need Chromium

## How to play

Read the town's story, which a screen of any size shows until the lead is poured. Watch the rehearsal, or drag its slider, to see where everyone goes. Pin out a plan if you like. Then pour the lead.

- The bead never stops, but it leaves no line while it runs round the frame.
- With a mouse or a finger, hold on the frame to call the bead there. Drag or click on the glass to lead it across.
- With keys, ↑ leaves the frame, and ← and → turn. P pauses, B hurries to the bell, R starts again, M mutes and ? explains.
- If you're stuck, chalk a winning route on the glass (C), or watch the glazier drive it.

While you still have panes to cut, the checklist counts any that has too many people as "to divide". That's no alarm: cut it again before the bell. When the countdown shows 10, it gets its warning, though you can still save it. "Will crack" counts the panes that show fractures and a tag.

Lead can't be lifted, but cutting an unwanted pane down to scraps turns it to solder.

A win earns a star, and even panes and thrift with lead each earn another. Chalk costs nothing, and the glazier's wins earn you nothing. Stars are kept in the browser, and every round is open from the start.

### Plans

Before pouring, click or tap the window to add numbered pins, and drag a pin to move it. The window shows the line that the bead would lay from pin to pin, with its panes, and the panel forecasts the result at the bell.

- "Undo" (Z) takes back the last change, and "Clear" removes every pin.
- With keys, K or Tab puts a cursor on the window. The arrows move it, finely with Shift, and Enter or Space adds a pin there. N lifts each pin in turn, and Shift+N goes backward. The arrows then carry it, Enter puts it down and Escape puts it back.
- "Pour the lead" leaves the plan on uncut glass as a green thread, for you to drive for up to three stars.
- "Hand it to the apprentice" (A) has it driven for you, for one star at most. Steer to take over.

## The rules

Where the brief is silent, the game decides like this.

- A round asks for an exact number of panes. A pane goes to its majority, and a tied one goes to nobody.
- The minority, which is always amber, wins if it has more panes than ruby. A result is fair if each colour has its share of the panes, to the nearest pane.
- A pane cracks if at the bell it holds under half of an equal share of the town, or over one and a half shares. Its people still count, but the round is lost.
- While the window has fewer panes than the round asks for, a pane with too many people is only waiting to be divided. It has no fractures or tag, and the checklist counts it as "to divide", and not as "will crack". That holds from the pour until the countdown shows 10, whoever has the bead, and while hurrying or paused. From then on nothing waits, so a plan's forecast shows such a pane cracked. Dividing it before the bell still saves it.
- Any other pane that will crack has a warning, which is fractures and a tag, from the moment that it closes. A pane that was waiting gets its warning as the last pane closes, or as the countdown shows 10 if that's sooner. A later warning is fair even just before the bell, since the player's own lead made the pane.
- The checklist's "will crack" counts just the panes that have a warning. Its line is ticked only when no pane has one, and none is waiting.
- The advice names a pane that will crack as things stand, wherever the bead is. With the right number of panes, that's the first that has a warning. With panes still to cut, it's the first that has too few people. With too many panes, or while the glazier drives, it names none. It can't know what you'll cut next, so any advice to start again begins "As things stand".
- A piece of glass is a pane if it has at least 350 cells, which is about a hundredth of the window, and also room for an upright square of 5 by 5 of them. It's a pane too, however small or thin, if at least the round's fewest people (the 5 of "Put 5 to 13 people in each") will stand on its own glass at the bell. Any other piece is a scrap, and fills with solder.
- So a small pane is one from the moment that it closes, even while it's empty, and a crowd that's passing through makes none. If later lead divides a pane, wears it too small or too thin, or covers the cell where someone will stand, each piece is judged again at once.
- Anyone on lead or solder counts in the nearest pane, which may be a small one, but doesn't help a piece to be a pane.
- The glass is a grid of cells, 200 across the window. A line is one cell wide and is drawn three wide. Wherever it's drawn touching a line or the rim, the lead runs across and makes a joint.
- The label of a pane under 1,000 cells stands clear of that pane's glass, with its warning and a thread back. It goes a little further to avoid another small pane. Where there's no room, staying whole on the canvas and clear of other labels comes first.
- A label fades while a resident or a band is under it, but its letter and figures stay solid. Pins are drawn over labels.
- A pause alone never changes where the bead goes. A click's aim stands, and a pointer or key that's still down steers on, while one that's let go meanwhile doesn't. Leaving for another window pauses, and counts as letting go, but keeps the aim. A press that begins during a pause does nothing, and a pause ends a hurry.
- On phones down to 320 by 568, either way up, and at 375 by 553, the window, the checklist, the countdown, Pause and the advice are in view together from the pour to the bell. On the shortest, the round's name and voters go below them. A result opens on its headline and reason, and its buttons stay at the foot of the panel until you scroll past them.
- Mute silences everything at once, including a bell that's ringing and a fanfare that's due. Unmuting replays nothing.

### The rules of plans

- A plan has at most 40 pins. A pin goes on the frame wherever a press would call the bead there. A click adds one even on top of another, and a drag moves the nearest, or the latest of a stack. A drag from bare glass adds a pin where it ends.
- Undo takes back each add, move or Clear since the player came to the round, through any number of tries. With none left, it removes the last pin. A refused pin, or a move that ends where it began, isn't a change.
- The bead aims at each pin until it's reached, as the glazier does, and then carries on unsteered. Only lead that's laid by the bell counts, and the forecast names the first pin that's missed.
- Glow and counts follow the rehearsal's time. Warnings, the checklist and the forecast are about the bell. Adding or moving a pin stops the rehearsal at the bell, for that try.
- The forecast judges the aims of the other two stars each by itself, so a losing plan can meet them. Only a win earns them.
- While a pin is being moved, the window shows just the line, and there's no forecast. Pouring, Undo, Clear or an interrupted touch puts that pin back first.
- From the pour to the bell, the plan is a guide that cuts nothing and can't be edited. "Watch the glazier" hides it.
- A press on the canvas or a steering key takes the bead from the apprentice for the rest of the try, unless the game is paused. That try still earns one star at most. Until then the advice is that the apprentice has the bead, unless the plan is forecast to lose and the usual advice would end in "Start again?"
- Each round's plan is kept in the browser, apart from the stars. One that's unreadable or breaks these rules is dropped by itself. If another tab changes the plan, this one takes it up, though not in the middle of a try, and forgets what it could undo.

### What's proved

These are claims in site/src/rules/ and site/src/wording.stet. They hold for any town and any steering. They don't cover the page itself, so taking your input, showing the answers and saving stars and plans are only tested. A tick is a sixtieth of a second.

- **Everyone counts exactly once.** At the bell, each pane's tally is the votes of those who are placed in it, and the tallies add up to the town's roll for each colour. Every point belongs to one pane, and a point on a pane's glass belongs to that one.
- **On lead or solder, you count in the nearest pane,** measured to the centres of its cells. That's for anyone in the window, and a tie may go to either pane.
- **Nobody changes their vote.** At every moment the crowd has the votes on the roll, in the same order.
- **The lines are the lead.** There's lead in the frame and under the lines, and the only other lead is in joints. It's only ever added, and only under the bead or in a joint that the bead makes. Each line skips no cell, and runs from the frame either to the frame or to the bead.
- **What's seen to touch is joined.** Lead runs unbroken between any two points of the lines that are under three cells apart, and to the rim from any point that's drawn against it. That leaves out points that the rim hides.
- **Lead divides the glass, and nothing else does.** At every tick, two cells of glass that lie side by side are never in different panes, and two that lead has cut apart are never in the same one.
- **A piece is solder just when it's small or thin, and is short of people too.** That means it has under 350 cells or no room for an upright square of 5 by 5, and too few people for a pane will stand on it at the bell. At every tick, every other piece is a pane, so a small or thin pane is never warned of having too few. A window that's all solder counts as one pane.
- **A pane that would crack has a warning, unless it's waiting to be divided.** A pane cracks just when it's outside the limits above. Warnings go by who'll be in it at the bell, and no sound pane has one. They change only when the bead lays lead, or as the countdown turns to 10.
- **Every pane that cracks has had its warning** since the countdown showed 10, or since the last lead was laid. Drawing the warning is only tested.
- **Only an unfinished window has waiting panes.** A pane waits just when it has too many people, there are panes still to cut, and the countdown shows more than 10. A window with a waiting pane would lose anyway, for having too few panes. "Will crack" and "to divide" add up to the panes that would crack if no more lead were laid.
- **A round is won** just when it has the right number of panes, none cracks, and the result is the one asked for. Its limits and fair shares come from the town's roll. A winning window never has an empty pane, and a losing one earns no star.
- **The reason given is the true one.** A warning says "too few" for a pane that's under its limit, and "too many" for one that's over. The headline at the bell names the first thing that's wrong: too few or too many panes, then a crack, then the result.
- **The advice follows its rules.** It names a pane just when the rules above say to, and that pane is named while the apprentice drives a losing plan too. Any advice to start again begins "As things stand", since more lead may still win the try. You're told to wait for the bell just when the window has the right number of panes, none has a warning and the bead is on the frame. The vote may still go against you.
- **The apprentice never suggests giving up a plan that's forecast to win.** That the advice is given the right forecast is only tested.
- **The forecast is what the apprentice will make.** For any pins and at any frame rate, if you don't take over, the try ends with the forecast's lines, counts, cracks, headline and feet. The rules above hold for a forecast too, so everyone counts once. Working it out never panics, and comes to an end. That the apprentice steers for your pins is only tested.
- **A plan keeps its rules.** It has at most 40 pins, each on the glass or the frame, and a pin is refused just when there are 40. Adding or moving a pin changes no other. Undo restores the pins from before each change that it remembers, and with none left it removes the last pin. Pins that have been read from storage are all kept if they keep these rules, and otherwise all dropped.
- **The apprentice's award is one star for a win, and none for a loss.** Knowing who began a try is only tested.
- **The bead never stops, jumps or leaves the window.** It moves from 0.59 to 2 cells at every tick, and never gets past the rim. Which way it goes is only tested, since the prover can't follow sines and cosines.
- **No steering makes a round's rules panic,** from setting it up, through each tick and its warnings, to the verdict, its words and its stars. Each tick and the verdict also come to an end.

### What's only tested

- **Every round can be won by a route you could really drive.** Each of the twelve has a route, which the tests drive through the real steering for all three stars. Two simulated players, who think before each cut, also win each round in all of twenty tries, with over five seconds to spare. One has a pointer, misses each aim and reacts late. The other has only the keys, changes them about ten times a second, and earns all three stars. On the real page, the first and last rounds are won by clicks, and the first by keys alone.
- **People count on the side where they're seen.** The proofs are about cells, so the panes are also compared with the geometry of the lines, for every route, for loops, for shallow landings and for random steering. That leaves out anyone who is under a line or on solder. For one route, the canvas's pixels are checked along both lines.
- A line that just clears another, or the rim, closes nothing.
- The bead goes where it's steered, and gets to any aim within eight seconds.
- A pause doesn't change where the bead goes. On the real page, a click, a held mouse, a finger and a key are each kept or let go through a pause by P, by the help and by leaving the tab.
- Where everyone walks, and that they stay inside the window.
- No round's route would win if the crowd stayed where it started, or would win the town's other round.
- The stars for evenness and thrift, and the figures in a warning or under a headline.
- Labels stay on the canvas and clear of each other, and a small pane's is clear of its glass, for up to eight panes on a phone that's 360 pixels wide. One that has had to move has a thread back to its pane.
- Which pin is the first that's missed, which one a drag takes, and where on the frame a pin lands.
- The green thread is the forecast's own line, for random plans in any round. It's worked out apart from the glass, so that it can follow a drag.
- A plan changes nothing in a try that the player pours, and earns nothing until it's driven. Taking over from the apprentice, and pinning by mouse, finger and keys.
- Plans last through tries, rounds and reloads, and are shared between two tabs. A damaged one costs no stars and no other plan.
- The window and the checklist agree. Both take their warnings from one function, and the canvas is searched for each pane's fractures and tag in tries by the player, the apprentice and the glazier, and in a forecast. The checklist's words and its tick are read back, and its longest form fits a phone that's 360 by 800.
- None of the glazier's twelve routes raises a warning at any tick.
- A label fades as the band passes, and pins show on top of one. On amber glass on a phone, a faded label's letter and figures are as bright as a solid one's and have a dark edge, and the people under it still show.
- At 390 by 800, the window, the forecast, Undo and both ways to pour are in view together. Smaller screens may need a scroll.
- What's in view from the pour to the result, on 21 emulated phones from 320 by 568 to 430 by 932. A real phone's fonts may differ.
- With no pins, the story and "Pour the lead" are in view together, on phones down to 320 by 568, either way up. At 400% zoom, the story has to be scrolled to.
- All that the page shows and hears: the controls, the figures, the panes' colours, the warnings, the banners and the saved stars. Labels on the canvas are checked by a few pixels, and aren't read digit by digit. The tests check when each sound is due, and that Mute tells the speaker to fall silent, but nobody has listened to them.

Speed was measured by hand, and no test checks it. With 40 pins in round 11, a drag adds about 5 ms of script to a frame, and the forecast takes about 0.3 s after the release.

One rule is checked as a town is made, which for these six is when the page is built: it has someone for each pane, and no more people than the grid has cells.

## The code

| In site/src/ | What's there |
|-|-|
| rules/ | The game, with no vars or views. Start at play.stet, or for plans at plan.stet and forecast.stet. The levels are in towns.stet and routes.stet, and a changed town may need a new route. The longer lemmas are in rules/proofs/. |
| paint/ | What's drawn on the canvas. Start at picture.stet. |
| game, pinboard, rehearsal, camera, progress, saved_plans, sound | The state. |
| stage, keys, pin_keys, speaker | The loop of frames, the input, and the browser's audio. |
| app, and the rest | The panel, the dialogs and their words. |

It uses Stet's look, icons, dialog, tooltips, shortcuts and data_table. It leaves out tabs, since "The square" and "The window" move a camera and have no panels, and toasts, since advice has to stay in view beside the glass. The steering keys bypass shortcuts, which doesn't hear a key being let go, and so do the cursor's, which apply only while the window has the focus.
