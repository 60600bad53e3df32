# Reviews

## 2027-01-08, at 7274267

Two bugs were found. Neither changes a count, a headline or a star.

Points are in the window's units: its centre is (0, 0), its radius is 100, and y runs down. "The six pins" are (100, 2), (17, -19), (8, -100), (-64, -77), (-16, 1), (-63, 78), which win round 1.

### What was tried

The built page was played in Chromium by mouse, emulated touch and keys, at sizes from 320 by 568 to 1920 by 1080. No real phone or other browser was used, and nobody listened to it. These all went as they should:

- Each round's chalked route, pinned out by touch and handed to the apprentice. All twelve were forecast to win, won with the forecast's feet, and kept their star through a reload.
- Forty crossing pins in round 11, which made 11 panes and were forecast within a second, and a 41st pin.
- Dragging a pin off the canvas, opening the help in mid-drag, undoing or handing over with a pin lifted, and shortcuts with the focus on the slider, on a disabled button and in a dialog.
- Two tabs on the same round and on different ones, and clearing a plan under the other tab's lifted pin. With storage full or blocked, the game plays on and says that it couldn't save.
- Without the page, 600 random plans across the twelve rounds, driven in uneven frames. Each ended as forecast, counted everyone once and cracked just the panes outside the limits. A line 2.75 from another was joined to it, and one 4.06 away wasn't.

### Bugs

**1. The advice tells the player to give up a try that goes on to win.**

- Input: in round 1, pin (100, 2), (17, -19), (8, -100), (-42, -91), (-50, -60), (-82, -57), (-64, -77), (-16, 1), (-63, 78). That's the six pins with a small, empty corner cut off on the way. The panel says "Forecast: Amber steals it!" Hand it to the apprentice.
- Right answer: no advice that the try is lost. README.md says that the advice names a pane that's "past saving", and this one isn't.
- What it did: at about 9 seconds it said "Pane A will crack, and lead can't be lifted. Start again?" A second later the next line turned the corner to solder, and the advice went away. Nothing cracked, and the result was "Amber steals it!"
- The other way to be told to give up is wrong too. Follow the six pins with (10, 99), (30, 68), (60, 80), (35, 94), (27, 60), (0, 100). At 15 seconds it says "That's too many panes, and lead can't be lifted. Start again?", at 16 there are three panes again, and it wins. So a player who closes a small pane by mistake can mend it, and is told that they can't.

**2. On a short phone, the panel opens scrolled past the result, and past the checklist while driving.**

- Input: at 375 by 667, tap the six pins, hand them to the apprentice and hurry to the bell, without scrolling.
- Right answer: the panel opens on "Amber steals it!", its reason and the star that was earned. They're the answer to the whole round, and the canvas has no words for it.
- What it did: the panel opened 148 pixels down, with the headline and the reason wholly out of view above. It's the same at 360 by 640 and 390 by 664. At 375 by 553, the only star in view is an empty one.
- At 320 by 568 and 375 by 553, the headline and reason are also hidden for a win that the player drives, and for a loss (the first five of the six pins, "No upset this year").
- At those two sizes, "Pour the lead" opens the panel with "Cut the glass into 3 panes" and "1 to divide" wholly out of view. So the player has to scroll while steering to see either. At 360 by 740 and 390 by 800, the result and the checklist both open at the top.

### For the owner to decide

These look deliberate, or are known, but could hurt a player.

- **A pane can crack without ever having shown fractures or a tag.** Hand the apprentice just the first three of the six pins. The checklist says "1 to divide" to the end, and at the bell pane A cracks with too many. That try is lost anyway, for too few panes. Is it the "fair warning" of SPEC.md?
- **A plan can be lost for good.** Press Clear, look at another round and come back: Undo brings nothing back. After a reload, Undo removes the last pin at each press, and there's no redo.
- **Pins hide warnings and counts.** With 40 pins in round 11 at 390 by 800, they covered part of several tags and some labels' figures. With round 12's chalked route, pin 7 all but hides pin 6.
- **"Start again?" can be below the fold.** Hand the apprentice (-60, 80), (-22, 40), (20, 98) in round 1. At 360 by 740 and 667 by 375, none of the advice is in view, though the checklist is.

## 2027-01-08, at 3abe100

A second review of the same code, which looked where the first didn't. It found one more bug, which is rare but can lose a round. Points and "the six pins" are as above.

### What was tried

The built page was played in Chromium, by mouse, emulated touch and keys. No real phone or other browser was used, and nobody listened to it. These all went as they should:

- 226 tries in random rounds, steered by random drags, clicks, keys and pauses. The labels' text was read from the canvas's drawing calls about 5,000 times. It always added up to the roll and agreed with the checklist, and at the bell with the table.
- In each of those tries, the large panes were worked out afresh from the lines and chips that were drawn. They agreed with the game's in all but two, which were near misses (see below).
- Holding the pointer still for the whole of round 11, and plans of up to 33 panes. Those were forecast within a second, and their hurries took no longer than usual.
- Turning the phone while pinning and while driving, pinching to zoom, and leaving the page in mid-try and coming Back.
- Winning different rounds in two tabs at once, which kept both stars.
- The dialogs at 320 by 568 and 667 by 375, the result in forced colours, and the square at 1920 by 400.

### Bugs

**1. A pane that's hidden under the lead is counted, and loses the round with no fractures to be seen.**

- Input: in round 1, pin (100, 2), (17, -19), (8, -100), (-40, -92), (-40, 0), (-40, 92). That's forecast "Amber steals it!" Add (-45, 91), (-43, 0), (-43, -91), which run back alongside the last line, and hand it to the apprentice. Look at 25 seconds, at 1280 by 800 or 390 by 800.
- Right answer: the window and the checklist agree. TICKET.md and README.md both say that "will crack" counts just the panes that show fractures and a tag, and SPEC.md says that each pane glows. The window shows three sound panes, two of them amber, and one double line of lead. So either it wins, or the fourth pane and its fractures can be seen.
- What it did: the checklist said "4 so far" and "1 will crack", with no fractures in sight. The fourth pane, C, is a strip of 536 cells between lines that are 3.1 to 3.9 apart and drawn 3 wide, so it shows as a dark seam at most. Its tag, "0 at the bell: too few", stood over a sound pane, with a thread that ended under a pin. The result was "Too many panes".
- It can also make up the right number. With (0, 0), (0, 100), (-4, 100), (-3.2, 0), (-3.2, -100), the window shows two halves, but "Cut the glass into 3 panes" is ticked. It says "2 will crack", and only one pane shows fractures.
- It takes two long lines that run closely side by side, and none of the 226 random tries did it.

### For the owner to decide

These look deliberate, or are known, but could hurt a player.

- **A near miss can look like a joint.** In round 1, pin (-64, -77), (-16, 1), (-63, 78), (100, 2), (17, -19), (-26, -19), (17, -19), (100, 2). The lines clear each other by 0.6 of a pixel at 390 by 800, and it's "Too few panes". With the sixth pin at (-27, -19), it wins. The two random tries had gaps of 0.1 and 0.3 of a pixel at that size, through which what looked like two panes counted as one.
- **A pause forgets the pointer.** Drag the bead across, and press P twice with the button still down. The drag no longer steers, and the bead runs straight on. A click's aim is forgotten too: pausing just after the third click of the six turned a win into "Too many panes".
- **A stray touch takes the bead from the finger that's steering.** While one finger leads it across, tap a corner of the canvas with another. The bead turns for that corner, and the first finger is ignored though it's still down. In round 1, that closed an empty pane.
- **"Next round" appears where Pause and Hurry were.** At 390 by 800, that's what is under a tap for either as the bell rings on the apprentice's win.
- **Clear can take Undo off the screen.** At 375 by 667, tap the six pins and then Clear. The story comes back, and pushes Undo below the fold.
- **The count hides why a pane cracked, on a narrow screen.** At 320 by 568, "Ruby, too many" reads "Ruby, to" until the table is scrolled sideways. It overflows at 667 by 375 too.
- **Far too many panes bury the labels.** With 33 in round 11 at 390 by 800, several labels and tags cover each other, and the frame rate falls to about a quarter. Ten were readable at 360 by 740.
- **K and N do nothing on a Russian keyboard layout,** as emulated. Tab is another way to the cursor, but there's no other key that lifts a pin.
- **Sound that's been suspended stays off.** After the page's audio was suspended by script, as a phone may do for a call, neither "Carry on" nor a new try brought it back.
