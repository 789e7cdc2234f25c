# The Fossil in Slices

A shading puzzle in three dimensions. One curled fossil lies in a block of stone. For every slice in all three directions, a scanner gives the sizes of the separate patches of bone, but not where they are. Find all the bone, and the rock crumbles away to leave a skeleton for your cabinet.

It's a web page that draws on 2D canvases, written in Stet. Stet's pages are experimental, and this one has only been tried in Chromium.

    stet run --watch    # serves it at http://127.0.0.1:8080
    stet test           # needs Node 22.15 or later, and Chromium. --scripts adds those in test/
    stet prove
    stet release        # writes the site to site/dist

## How to play

- Click or drag in a slice to mark bone, and click again to rub it out. The right button or Shift marks rock, and choosing Rock swaps the two. A drag changes only the cubes that are marked like its first, or the open ones if that was revealed. A finger can tap or slide sideways, and a touch that turns into a scroll or a pinch leaves no mark. Nor does one that lands while the page is scrolling, even if it then slides sideways.
- Point at a cube to see it in its three slices and in the model. Drag the model to turn it.
- Hint points out cubes and says why, and a second press marks them. Cubes that join the skeleton come first. If any marks are wrong, it shows those instead, which counts as a hint too. A hint's reason is hidden while a drag that's under way has changed ink that it rests on.
- With a keyboard, Tab goes to a slice, the arrows move the white frame, and Space marks the cube in it. If there's no frame, Space brings it back. B and R choose bone or rock, H is Hint, and Ctrl+Z is Undo.
- Start over asks first. It leaves only the revealed cubes, and Undo brings the marks back until the page is reloaded or the block is left.
- The block is finished as soon as the marked bone keeps both rules. You needn't mark all the rock.
- A Pebble is 4 cubes wide, a Cobble 5 and a Boulder 6. Each number is always the same puzzle, so the page's address can be shared. The browser keeps your marks and your fossils.
- Tabs share their marks. When another tab marks the same block, this one's Undo starts afresh, and any drag that's under way is dropped.

### Trying an idea

Try an idea, or the key T, starts a trial. There's one at a time. Marks that are made outside a trial are called ink.

- In a trial, clicks, drags, Space and Fill rock work in pencil, and treat inked cubes like revealed ones.
- The idea is the oldest pencil mark still standing that you made, by a click, a drag, Space or Fill rock. It's flagged in its three slices. A mark that's changed counts as new, and as yours. A drag's cubes count in the order crossed, and Fill rock's in reading order.
- Counts, ticks, dimmed sizes and faults read ink and pencil together. If no slice has a fault but the marked bone can't be joined, the page says "Rock has cut the skeleton apart", in a trial or out of one.
- Keep turns the pencil to ink, and Drop rubs it out. Rule it out rubs it out and inks the idea's cube with the opposite mark, and needs no fault. With no pencil marks, only Drop is enabled. If all the pencil is Auto rock's, nothing is flagged and Rule it out is disabled.
- Only ink finishes a block. When ink and pencil bone together keep both rules, the page says "That fits. Keep it to finish the block."
- Hints look at the ink alone. A second press works in ink, replaces any pencil on those cubes, and leaves the trial on, unless it finishes the block.
- A hint stays on show for as long as the ink is unchanged, even through Undo, Redo or another tab's pencil. Its words take the place of a fault's, whose slice is red anyway. The two sentences above are said under it.
- Starting a trial, each pencil move and each ending is one step for Undo. Start over drops the trial too, in the same step.
- Each block's trial is saved with its order and who made each mark, and tabs share it as they share marks. In a save that doesn't say, all the pencil is yours. If a tab missed the end of a trial, its next pencil move only catches it up, so that a guess never lands in ink.

### Auto rock

Auto rock is a switch in the tools. It's off at first, is one setting for all blocks and tabs, and lasts through a reload.

- While it's on, a move that makes a slice's bone match its list, where it didn't before, fills that slice's open cubes with rock. Matching is what brings up Fill rock, and goes by the marks on show, right or wrong.
- A move is a click, a drag, Space, a hint's second press or Rule it out. A drag is judged once, when it ends, by how the switch is set then. A canceled touch fills nothing.
- The fill is ordinary rock, and is part of its move's step for Undo. It doesn't count as a hint.
- Flipping the switch, opening a block, Undo, Redo, Start over, Keep and Drop fill nothing.
- A gold hint stays on show through a fill, less any of its cubes that were inked, and any ways that it counts are counted again. Red frames go when a fill is inked, as they do after Fill rock, since the new rock may be wrong too.
- In a trial the fill is in pencil, even after a hint's second press. It comes after the move's own marks, slice by slice in reading order. It's never the idea.

## Limits

- The page counts as scrolling until it has been still for 0.2 s, or longer if it's busy. A finger or a pen on a slice is ignored for that long, even if it was a hint that scrolled to its cubes. The tools don't scroll, so it's left to the browser to hold back a touch that stops a glide on one of them, as Chromium does. Touch has only been tried by emulation.
- The notebook is one value in local storage. A browser that's killed can lose its last minute, and if two tabs save within a few milliseconds, one save may be lost. If any of it can't be read, the page starts an empty one without a word, and the old text is kept under "notebook.unread".
- A cabinet with hundreds of fossils takes seconds to open, and to come back if the browser's graphics restart.
- Pebbles may repeat, since a number must always name the same puzzle. 622 of the 9,999 have a lower number's bone. The first is No. 290, which repeats No. 119. No Cobble or Boulder does.
- Tests pin 111 of the puzzles, so a change that altered only others would go unnoticed.

## The rules that it keeps

1. All the bone is one body, joined face to face.
2. Each slice's list of patch sizes matches exactly.
3. The generator reveals cubes until its hint methods can finish the block without guessing.
4. Pencil never alters ink, except by Keep or Rule it out. After Drop, the marks, the count of hints and the cabinet are as if nothing had been penciled.
5. A cube never has both pencil and ink, and there's no pencil outside a trial.
6. The advice that Hint finds is the same whatever is in pencil.
7. While Auto rock is off, it has no effect on any move.
8. Auto rock changes only open cubes, and only to rock.
9. If all the marks are right after a move, so is every cube that Auto rock fills.
10. Scrolling, or stopping a scroll, never changes a cube. A drag with the mouse does go on if the wheel is turned.
11. The idea is always a mark that the player made.
12. The reason that a hint shows is true of the ink on show.

The hint methods see only the scan and the marks. A cube is bone if the skeleton can't be joined without it, and rock if the skeleton can't reach it. Within a slice, a cube is settled if one mark would plainly contradict the list, or if it's the same in each of the last few ways to finish that slice. The generator hides again any cube that it can spare, and keeps only puzzles in which the slice methods alone get stuck where a join is needed.

### Proved

The proofs cover the game's rules, for every size of block, and that the page never runs Start over without a yes to its question. That it runs the right rule for each press, and shows and saves its answer, is only tested. The proofs don't rule out a crash or an endless loop, except in finding patches and their sizes.

**The scan**

- Cubes are joined only where they share a face. Each bone cube of a slice is counted in exactly one patch, and no patch is split or merged with another.
- A slice's list is the sizes of its patches, largest first.
- Bone counts as a solution just when it's one body and every slice matches its list.
- The skeleton counts as cut apart just when there's no way to join all the marked bone without going through rock.

**The puzzles**

- Every puzzle's hidden bone is a solution, and has the same cubes as the fossil that goes in the cabinet. Its revealed cubes are true.
- The hint methods can finish every puzzle without guessing. The generator checks this, and that the bone is one body, for each puzzle that it makes, and tries another if either fails.
- No other solution fits the revealed cubes. So a block is solved just when its inked bone is the hidden bone.

**The hints**

These go by the ink alone. They cover which cubes Hint points out and how to mark them. Of the reason that it gives, they cover only the count of ways.

- Whatever the player has marked, Hint has something to point out until every cube has its true mark.
- If any marks are wrong, it points out all of those and no others.
- Otherwise it points out one or more open cubes, and gives their true mark.
- Cubes that a hint still points out after a move or an Auto rock fill are still right, and red frames that stay are still just the wrong marks. That a hint stays while it's followed by hand is only tested.
- If a hint counts a slice's ways, that's just how many different ways the ink leaves, both when it's given and after a fill.
- The search for a hint offers a join whenever some open cube is needed to join the marked bone.
- The search for joins finds just the open cubes that the marked bone can't be joined without. Unless the skeleton is cut apart, the search for cubes that are cut off finds just the open ones that it can't reach.
- Hint finds the same advice whatever is in pencil, and a pencil mark takes none of it away.
- A slice that can still be finished has no fault, and a full one has a fault unless it matches its list. More marks never mend a faulty slice.

**The marks**, before any fill by Auto rock

- A revealed cube can't be changed.
- As a drag moves, it changes only cubes of its own slice, all from one mark and all to one mark. In a trial it changes no ink. The press that starts it is only tested.
- Bringing back earlier marks, for Undo or from a save, sets every cube that isn't revealed. Marks for another size of block are ignored.
- Finishing a block turns its open cubes to rock, and changes no other ink. Which cubes the Fill rock button changes is only tested.
- The notebook keeps the marks, trial, count of hints and fossil that it's given for a block. It leaves the other blocks alone, and never loses a find. Getting those into the browser's storage and back is only tested.
- The cabinet's list has every find in the notebook, and no others.

**The trials**

- No cube has both pencil and ink, or two pencil marks, and there's no pencil outside a trial.
- Penciling a cube changes no ink and no other cube. A mark that's changed becomes the newest, and the others keep their order.
- Whatever was penciled, by the player or by Auto rock, Drop leaves the marks just as they were before the trial.
- The idea is the oldest pencil mark that isn't Auto rock's, and there's none if they all are. That clicks, drags, Space and Fill rock make their marks as the player's is only tested.
- Keep inks just what was penciled. Rule it out inks just the idea's cube, with the opposite mark. Both end the trial, unless Keep has no pencil or Rule it out has no idea. Start over and finishing leave no trial.
- A trial fits just when its ink and pencil bone together are the hidden bone.
- A trial that's brought back has its marks in the same order, each with its maker, unless its save is damaged or its block is finished.

**Auto rock**

- A fill turns to rock just the open cubes of the slices that match now and didn't before, going by ink and pencil together. It changes no other cube.
- If all the marks on show are right before a fill, they're all right after it.
- In a trial a fill changes no ink, and its pencil comes after all the earlier pencil. All of it is recorded as Auto rock's, and the idea stays as it was.
- A gold cube that's still without ink after a fill stays gold.

### Only tested

- That a block has the right grids and slices, that no slice is a mirror image, and that a press marks the cube under it. Those are tried for every cube of all three sizes. Which cubes a drag crosses is tried on random lines, and which marks it uses has only examples.
- That each number is always the same puzzle. Pebbles 1 to 60, Cobbles 1 to 30, Boulders 1 to 15 and the last two of each are pinned, and Pebble 1 and Boulder 1 are also dug out in the browser.
- The rest of the reason that a hint gives: which fault, which bone is stranded, and that the count still holds as the hint is followed by hand. Each kind of reason is compared with a plain model as its cubes are marked and rock is filled. The order of the hints other than joins is only tested too.
- That the generator ends, that its fossils curl, that it reveals no spare cube, and that its test for needing a join is right.
- That the sculpted skeleton follows the bone cubes.
- That pencil leaves the count of hints and the cabinet alone, the order in which a drag and Fill rock pencil their cubes, and that the counts, faults and messages are given ink and pencil together. The moves of a trial are also compared with a plain model, and a save from before trials is opened.
- When Auto rock runs: that it's after each move and only while the switch is on, that it's given the marks from before the move, and that Drop and Start over skip it. So are the order of its pencil, and that it leaves the count of hints alone. Its fills are also compared with a plain model on all three sizes, and a save from before it is opened.
- All that the page does: drawing, gestures, Undo, the hints' words, saving and layout. That includes passing the advice to the Hint button. Two `tested claim`s check in the page's tests that the cubes that Hint points out are never out of date, and that the marks on show are the ones in the notebook.
- That a touch in a scroll marks nothing. A script in test/ also stops real glides in Chromium.
- That every picture comes back when the browser's graphics restart. Another script ends Chromium's graphics process to see that.

## The code

| In site/src | What it has |
|-|-|
| rules/ | The block, the scan, the hints, the generator, the ink and pencil and Auto rock's fill, with no vars or views |
| rules/settled.stet, plausible.stet, counting.stet, lemmas/ | Only proofs. The top of settled.stet says why the hints are true and never run out |
| art/ | The pictures: flat slices, the see-through block, the crumbling and the skeleton |
| game.stet, cursor.stet, display.stet, scrolling.stet | The page's state |
| notebook.stet, specimen.stet | What's saved, and how a puzzle is named |
| views/, words.stet, commands.stet | The markup, its styles, its sentences and its keys |

Saved marks and links name a puzzle by its size and number. So a change to the generator or to the hint methods can change the puzzles under them, which specimen.tests is there to catch.

The page uses Stet's look, icons, dialog, tooltips, shortcuts, undo and gestures. It leaves out these parts:

- tabs, since a deduction hops between directions, so all the slices are shown together
- toasts, since a hint has to stay while it's being followed
- panes and zoomable, since the slices size themselves to the window, and the model is turned and not panned
