# Reviews

The bugs below have since been fixed, and the owner has settled the questions. README.md says what holds today.

## 2027-01-08, at ab8de02

One small bug, in a hint's words. No cube was wrongly marked, and no work was lost.
(2, 3) is row 2, column 3 of a slice as shown, counting from 1.

### Bug: after an Auto rock fill, a hint miscounts the ways that are left

- **Input.** On an untouched Cobble 5, switch Auto rock on and press H 57 times. The hint is "The 2 gold cubes are bone. That's so in each of the 2 ways left to fit the patches into Left 3." Mark the gold cube at Left 3 (3, 3) by hand. Top 3 is filled, which makes Left 3 (3, 2) rock.
- **Right answer.** The hint stays on show, as the ticket asks, with a reason that's true of the slice on show. That reads 4 4 2, and its rows are now `??##.` `?.?.#` `..#.#` `...##` `.....`. Just one way is left: bone at (1, 1), (2, 1) and (2, 3). The other needed bone at (3, 2). README.md says that a hint "says why", and called what's left of it after a fill "still right".
- **What it did.** It says "The gold cube is bone. That's so in each of the 2 ways left to fit the patches into Left 3." The cube is bone, but a player who checks the reason looks for a second way that isn't there. With Auto rock off, the same move leaves the count right.
- **Also,** with Auto rock on: Pebble 8, H 51 times, then Top 2 (1, 1), says 3 ways where there are 2. Cobble 1, H 83 times, then Top 3 (1, 2) or (4, 5), says 4 where there are 3. Following the hints through Pebbles and Cobbles 1 to 39 turned up just these three blocks.

### For the owner to decide

1. **Should Auto rock's pencil be able to become the idea?** README.md says that it can. On Pebble 1 with Auto rock on, press T, click Top 4 (1, 4), and click it again to rub it out. Top 4 is filled in pencil, and the flag goes to the rock at (1, 2), which the player never guessed. Rule it out then inks that cube as bone, which is wrong. A hint's Rub out in a trial can do the same. Undo takes it back. This goes with README.md's open question.
2. **Is the cabinet quick enough for a keen player?** Each time it opens, the page freezes until every fossil is drawn. That took 3 s for 100 Pebbles. With copies of one Boulder, it took 1.6 s for 30, 13 s for 300 and 41 s for 1,000. This was with no GPU, and script was only about a quarter of the Pebbles' time.
3. **Is Start over too easy to hit on a small phone?** On a touch screen 320 pixels wide, Undo, Redo and Start over are each 18 pixels wide, and Start over touches Hint. It doesn't ask first, and Undo can't bring the marks back after a reload or a visit to another block.

### What was tried

All of it was on the built site in Chromium, with mouse, key and emulated touch events.

- 6,000 random steps on 15 blocks of all three sizes, in two tabs: clicks, drags, Space, Fill rock, hints, trials, Auto rock, Undo, Redo, Start over and reloads. The slices, the idea, the save and the count of hints matched a separate model of README.md's rules after every step.
- A separate exhaustive solver on 100 Pebbles, including No. 9999. Each has one solution, which is the one that the hints dig out.
- 360 hints that count the ways left, against a separate count. All were right when first given.
- Storage that's full or blocked: play goes on, with a notice. A notebook that's cut short: it's set aside without a word, as Limits says. A notebook with 2,500 Boulders: a move takes under half a second.
- A frozen tab, going Back to the page, ten odd links, and 40 quick presses of Next number on Boulders.
- Scrolling, pinching and a long press with Auto rock on, keys after the focused button has gone, windows from 50 to 1,400 pixels wide, and printing.

Not tried: other browsers, a real phone or screen reader, a killed browser, and two tabs that save in the same instant.

## 2027-01-08, at c44130c

A second look at the same code, in places that the review above left. Two more bugs, both in how the page meets the browser. The bug above is still open.

### Bug: a finger that stops a scroll marks the cube under it

- **Input.** Open Boulder 1 on a touch screen of 390 × 844. Flick upward, from (100, 520) to (100, 280) in pixels, in about 0.1 s, and lift. About 0.2 s later, while the page is still gliding, put a finger on (100, 450) for 80 ms to stop it. This was Chromium's emulated touch, by `Input.dispatchTouchEvent`.
- **Right answer.** The page stops, and no cube changes. The player was only scrolling, and couldn't choose which cube would be passing. Chromium doesn't count that touch as a tap, and sends no click for it. README.md has the same intent: "a touch that turns into a scroll or a pinch leaves no mark".
- **What it did.** It inked Front 1 (2, 4) as bone, which is wrong, and saved that. The cube varies with the timing. Of 10 tries, with waits from 0.1 to 0.37 s, 6 marked a cube, and 4 of those marks were wrong. Two of the wrong ones made no fault, so nothing warned of them. The flick alone marks nothing.
- **Also,** it overwrites work. With Auto rock on and after 80 presses of H, 2 of 8 tries turned right rock into wrong bone. Undo takes the mark back, if the player notices. A Boulder's slices run to several screens on a phone, so there's a lot of scrolling.

### Small bug: the slices go blank when the browser's graphics restart

- **Input.** Open Pebble 1, and have the browser lose its canvases and restore them, as it does when its GPU process ends. This was done by the DevTools command `Browser.crashGpuProcess`.
- **Right answer.** The slices are drawn again, as the model is. The page carries on, and gets `contextrestored` for its canvases.
- **What it did.** All 12 slices were empty, with no grid, marks or revealed cubes, and still were 15 s later. Pointing at a cube brings back only its three slices. A reload brings back all of them, and no marks are lost.

### For the owner to decide

1. **Is the gap in saving acceptable?** Limits names it, and both of its cases do lose a mark without a word. A browser that was killed just after a move came back without that move, but with one from 65 s before. When two tabs marked different blocks about 10 ms apart, one mark was lost in 9 of 20 tries, and none at 30 or 100 ms. One player could hardly do the second.

### What was tried

Nothing else went wrong. The first two items ran the project's own rules in a native build, and the rest used the built site in Chromium.

- All 29,997 puzzles were made, and their skeletons sculpted, with no panic or hang. A separate check found that each is one body with true revealed cubes. README.md's count of 622 repeated Pebbles is right. The slowest, Boulder 4876, opens in 4 s in the browser.
- The 39,379 hints that dig out 600 Pebbles, 300 Cobbles and 100 Boulders, against a separate checker. Every mark was true, and so was every reason that names a fault, a join or a cut-off cube. A named fault still held with one of the gold cubes marked, or all but one.
- 160 blocks in a row, by Next number. Each had the same revealed cubes as in the native build, and no animation loops or workers piled up.
- A worker that can't be loaded, Next and Previous pressed while the page is busy, and a save in one tab while another is frozen by its cabinet.
- A double click on Next block, Enter held on Hint, keys while the cabinet is open, Ctrl+Z on a Russian layout, a broad fingertip beside Fill rock, and forced colors.

Not tried: other browsers, and a real phone or screen reader.
