# Reviews

## 2027-01-08, at ab8de02

One small bug, in a hint's words. No cube was wrongly marked, and no work was lost.
(2, 3) is row 2, column 3 of a slice as shown, counting from 1.

### Bug: after an Auto rock fill, a hint miscounts the ways that are left

- **Input.** On an untouched Cobble 5, switch Auto rock on and press H 57 times. The hint is "The 2 gold cubes are bone. That's so in each of the 2 ways left to fit the patches into Left 3." Mark the gold cube at Left 3 (3, 3) by hand. Top 3 is filled, which makes Left 3 (3, 2) rock.
- **Right answer.** The hint stays on show, as the ticket asks, with a reason that's true of the slice on show. That reads 4 4 2, and its rows are now `??##.` `?.?.#` `..#.#` `...##` `.....`. Just one way is left: bone at (1, 1), (2, 1) and (2, 3). The other needed bone at (3, 2). README.md says that a hint "says why", and called what's left of it after a fill "still right".
- **What it did.** It says "The gold cube is bone. That's so in each of the 2 ways left to fit the patches into Left 3." The cube is bone, but a player who checks the reason looks for a second way that isn't there. With Auto rock off, the same move leaves the count right.
- **Also,** with Auto rock on: Pebble 8, H 51 times, then Top 2 (1, 1), says 3 ways where there are 2. Cobble 1, H 83 times, then Top 3 (1, 2) or (4, 5), says 4 where there are 3. Following the hints through Pebbles and Cobbles 1 to 39 turned up just these three blocks.

### For the owner to decide

1. **Should Auto rock's pencil be able to become the idea?** README.md says that it can. On Pebble 1 with Auto rock on, press T, click Top 4 (1, 4), and click it again to rub it out. Top 4 is filled in pencil, and the flag goes to the rock at (1, 2), which the player never guessed. Rule it out then inks that cube as bone, which is wrong. A hint's Rub out in a trial can do the same. Undo takes it back. This goes with README.md's open question.
2. **Is the cabinet quick enough for a keen player?** Each time it opens, the page freezes until every fossil is drawn. That took 3 s for 100 Pebbles. With copies of one Boulder, it took 1.6 s for 30, 13 s for 300 and 41 s for 1,000. This was with no GPU, and script was only about a quarter of the Pebbles' time.
3. **Is Start over too easy to hit on a small phone?** On a touch screen 320 pixels wide, Undo, Redo and Start over are each 18 pixels wide, and Start over touches Hint. It doesn't ask first, and Undo can't bring the marks back after a reload or a visit to another block.

### What was tried

All of it was on the built site in Chromium, with mouse, key and emulated touch events.

- 6,000 random steps on 15 blocks of all three sizes, in two tabs: clicks, drags, Space, Fill rock, hints, trials, Auto rock, Undo, Redo, Start over and reloads. The slices, the idea, the save and the count of hints matched a separate model of README.md's rules after every step.
- A separate exhaustive solver on 100 Pebbles, including No. 9999. Each has one solution, which is the one that the hints dig out.
- 360 hints that count the ways left, against a separate count. All were right when first given.
- Storage that's full or blocked: play goes on, with a notice. A notebook that's cut short: it's set aside without a word, as Limits says. A notebook with 2,500 Boulders: a move takes under half a second.
- A frozen tab, going Back to the page, ten odd links, and 40 quick presses of Next number on Boulders.
- Scrolling, pinching and a long press with Auto rock on, keys after the focused button has gone, windows from 50 to 1,400 pixels wide, and printing.

Not tried: other browsers, a real phone or screen reader, a killed browser, and two tabs that save in the same instant.
