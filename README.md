# Lead Lines Before the Bell

A game on a 2D canvas. A stained glass town is voting on next year's banners, and you steer a bead of molten lead whose trail divides it into districts. The ruby and amber residents are off following bands, queuing for cake and fetching coats, so you have to drive for where they'll be at the bell. Each of six towns is played twice with the same crowd: once to make the minority win, and once to make it fair.

It's written in Stet, whose pages are experimental. It has only been tried in Chromium.

    stet run --watch    # serves the page, and prints its address
    stet prove          # proves the claims
    stet test           # runs the tests, of which the page's need Chromium

## How to play

Watch the rehearsal, or drag its slider, to see where everyone goes. Then pour the lead.

- The bead never stops, but it leaves no line while it runs round the frame.
- With a mouse or a finger, hold on the frame to call the bead there. Drag or click on the glass to lead it across.
- With keys, ↑ leaves the frame, and ← and → turn. P pauses, B hurries to the bell, R starts again, M mutes and ? explains.
- If you're stuck, chalk a winning route on the glass (C), or watch the glazier drive it.

A win earns a star, and even panes and thrift with lead each earn another. Chalk costs nothing, and the glazier's wins earn you nothing. Stars are kept in the browser, and every round is open from the start.

## The rules

Where the brief is silent, the game decides like this.

- A round asks for an exact number of panes. A pane goes to its majority, and a tied one goes to nobody.
- The minority, which is always amber, wins if it has more panes than ruby. A result is fair if each colour has its share of the panes, to the nearest pane.
- A pane cracks if at the bell it holds under half of an equal share of the town, or over one and a half shares. Its people still count, but the round is lost.
- A scrap of glass under about a hundredth of the window fills with solder. Anyone on lead or solder counts in the nearest pane.

### What's proved

These are claims in site/src/rules/. They hold for any town and any steering, for the calls that return. That the code never panics isn't proved.

- **Everyone counts exactly once.** At the bell, each pane's tally is the votes of those who are placed in it, and the tallies add up to the town's roll for each colour. Every point belongs to one pane, and a point on a pane's glass belongs to that one. Choosing the nearest pane for a point on lead is only tested.
- **Nobody changes their vote.** At every moment the crowd has the votes on the roll, in the same order.
- **Only lead divides the glass.** Two cells of glass that lie side by side are never in different panes. That a closed line always does divide them is only tested.
- **Cracks come with fair warning.** A pane cracks just when it's outside the limits above. At the bell, the panes that crack are exactly those that have a warning, and the warnings change only when the bead closes a shape. Noticing that it has closed one, and drawing the warning, are only tested.
- **A round is won** just when it has the right number of panes, none cracks, and the result is the one asked for. A town's winning window never has an empty pane. The totals of voters that the limits and the fair shares come from are only tested.

### What's only tested

- **Every round can be won by a route you could really drive.** Each of the twelve has a route, which the tests drive through the real steering for all three stars. A clumsy driver, who thinks before each cut, misses each aim and reacts late, also wins each round in all of twenty tries, with over five seconds to spare. The first and last rounds are won by clicks on the real page. No test wins a round by keys alone.
- The bead never stops, jumps or leaves the window.
- After a straight cut, anyone who isn't under the line is counted on the side where they're seen.
- No round's route would win if the crowd stayed where it started, or would win the town's other round.
- All that the page shows and hears: the controls, the figures, the panes' colours, the warnings, the banners and the saved stars. Labels on the canvas are checked by a few pixels, and aren't read digit by digit. The tests check when each sound is due, but nobody has listened to them.

## The code

| In site/src/ | What's there |
|-|-|
| rules/ | The game, with no vars or views. Start at play.stet. The levels are in towns.stet and routes.stet, and a changed town may need a new route. |
| paint/ | What's drawn on the canvas. Start at picture.stet. |
| game, rehearsal, camera, progress, sound | The state. |
| stage, keys | The loop of frames, and the input. |
| app, and the rest | The panel, the dialogs and their words. |

It uses Stet's look, icons, dialog, tooltips, shortcuts and data_table. It leaves out tabs, since "The square" and "The window" move a camera and have no panels, and toasts, since advice has to stay in view beside the glass. The steering keys bypass shortcuts, which doesn't hear a key being let go.
