# The Fossil in Slices

This is a shading puzzle in three dimensions, which you play in a web browser. One curled fossil lies in a block of stone, and you work out from a scan which cubes are bone and which are rock. You never have to guess. Once you've found all the bone, the rock crumbles away and leaves a skeleton for your cabinet.

## Start it

You need Stet, and Node 22.15 or later. Run this in the project's folder:

    stet run --watch

Then open http://127.0.0.1:8080/?block=pebble-1. Stet's pages are experimental, and this one has only been tried in Chromium.

## How to play

The page shows a turning model of the block, and every *slice* of it in three directions, with names such as Top 1, Front 2 and Left 3. So each cube is in three slices. Point at a cube to see it in all three and in the model, and drag the model to turn it.

A *patch* is a group of bone cubes that are joined within one slice. The numbers under a slice are its *list*, which gives the sizes of its patches but not where they are. The bone has to keep two rules:

1. Each slice's patches match its list exactly.
2. All the bone is one body, joined face to face. Cubes that meet only at an edge or a corner aren't joined.

A cube with a dot was *revealed* by the scanner, and can't be changed. The others are *open* until you mark them. The block is finished as soon as the marked bone keeps both rules, so you needn't mark all the rock.

- **Click or drag** in a slice to mark bone, and click again to rub it out. The right button or Shift marks rock, and choosing Rock swaps the two. A finger can tap, or slide sideways.
- **A slice turns red** when it has a *fault*, which means that its marks plainly contradict its list. A size in the list dims once you've walled in a patch of that size.
- **Fill rock** is a button that appears on a slice whose bone matches its list, and turns its open cubes to rock. If you switch on **Auto rock**, that's done for you whenever your move makes a slice match.
- **Hint** frames some cubes in *gold*, and says what they are and why. If any of your marks are wrong, it frames those in red instead. A second press marks the gold cubes, or rubs out the wrong marks.
- **Try an idea** starts a *trial*, in which you mark in *pencil*. Your ordinary marks are called *ink*. Your oldest pencil mark has a flag, and is the *idea*. To end the trial, **Keep** turns the pencil to ink, **Drop** rubs it out, and **Rule it out** rubs it out and inks the idea's cube with the opposite mark.
- **Undo** and **Redo** go a step at a time, and **Start over** clears the block.
- **With a keyboard,** Tab goes to a slice, the arrows move a white frame, and Space marks the cube in it. B and R choose bone or rock, H is Hint, T is Try an idea, Ctrl+Z is Undo and Ctrl+Shift+Z is Redo.

A Pebble is 4 cubes wide, a Cobble 5 and a Boulder 6, and each size has 9,999 numbered blocks. A number is always the same puzzle, so you can share the page's address. The browser keeps your marks and your fossils in a save that's called the *notebook*.

## Your first few moves

Open Pebble 1 at the address above. If you've played it before, use a private window, so that nothing is marked and Auto rock is off.

1. Find Top 4. Its list is 1 1, and both of those bone cubes are already revealed, so press its **Fill rock** button, which in a small window just says Fill. The other 14 cubes turn to rock, and the slice gets a tick. The page says:
   > 6 of 26 bone cubes are marked, in 6 pieces. They all have to join up, face to face.
2. Press **Hint**. In Front 3, the cube in row 3, column 2 turns gold, and the bone under it turns green. The page says:
   > The gold cube is bone. It's needed to join the skeleton: every way from the green bone to the rest goes through it.
3. Click that gold cube. It becomes bone in Front 3, and in Top 3 and Left 2 as well. The message now begins:
   > 7 of 26 bone cubes are marked, in 6 pieces.
4. Now make a mistake, by clicking the top right cube of Top 4. That slice turns red, and the page says:
   > Top 4 has more bone than its patches add up to.
5. Press **Undo**. The cube is rock again, and the red goes. Carry on from there, and press Hint whenever you're stuck.

## What's proved

The proofs cover the game's rules, for every size of block. They don't rule out a crash or an endless loop, except in finding patches and their sizes.

**The scan**

- Cubes are joined only where they share a face. Each bone cube of a slice is counted in exactly one patch, and no patch is split or merged with another.
- A slice's list is the sizes of its patches, largest first.
- Bone counts as a solution just when it's one body and every slice matches its list.
- The skeleton counts as cut apart just when there's no way to join all the marked bone without going through rock.
- A slice that can still be finished has no fault, and a full one has a fault unless it matches its list. More marks never mend a faulty slice.

**The puzzles**

- Every puzzle's hidden bone is a solution, and has the same cubes as the fossil that goes in the cabinet. Its revealed cubes are true.
- The hints' methods can finish every puzzle without guessing. The generator checks this, and that the bone is one body, for each puzzle that it makes, and tries another if either fails.
- No other solution fits the revealed cubes. So a block is solved just when its inked bone is the hidden bone.

**The hints**

- Whatever you've inked, Hint has something to point out until every cube has its true mark.
- If any ink is wrong, it points out all of those cubes and no others. Otherwise it points out one or more open cubes, and gives their true mark.
- Gold cubes that stay on show after a change are still right, and red frames that stay are still just the wrong marks.
- If a hint counts the ways to finish a slice, that's just how many different ways the ink leaves, both when it's given and after Auto rock has filled.
- The search for a hint offers a join whenever some open cube is needed to join the marked bone.
- The search for joins finds just the open cubes that the marked bone can't be joined without. Unless the skeleton is cut apart, the search for cubes that are cut off finds just the open ones that it can't reach.
- Hint finds the same advice whatever is in pencil, and a pencil mark of yours takes none of it away.

**The marks,** before Auto rock adds any

- A revealed cube can't be changed.
- As a drag moves, it changes only cubes of its own slice, all from one mark and all to one mark. In a trial it changes no ink.
- Bringing back earlier marks, for Undo or from a save, sets every cube that isn't revealed. Marks for another size of block are ignored.
- Finishing a block turns its open cubes to rock, and changes no other ink.
- The page never runs Start over without a yes to its question.
- The notebook keeps the ink, trial, count of hints and fossil that it's given for a block. It leaves the other blocks alone, and never loses a fossil.
- The fossils that the notebook gives the cabinet are all that it holds, and no others.

**The trials**

- No cube has both pencil and ink, or two pencil marks, and there's no pencil outside a trial.
- Penciling a cube changes no ink and no other cube. A mark that's changed becomes the newest, and the others keep their order.
- Whatever was penciled, by you or by Auto rock, Drop leaves the marks just as they were before the trial.
- The idea is the oldest pencil mark that isn't Auto rock's, and there's none if they all are.
- Keep inks just what was penciled. Rule it out inks just the idea's cube, with the opposite mark. Both end the trial, unless Keep has no pencil or Rule it out has no idea. Start over and finishing leave no trial.
- A trial fits just when its ink and pencil bone together are the hidden bone.
- A trial that's brought back has its marks in the same order, each with its maker, unless its save is damaged or its block is finished.

**Auto rock**

- It turns to rock just the open cubes of the slices that match now and didn't before, going by ink and pencil together. It changes no other cube.
- If all the marks on show are right before it fills, they're all right afterward.
- In a trial it changes no ink, and its pencil comes after all the earlier pencil. All of that is recorded as Auto rock's, and the idea doesn't move.
- A gold cube that it leaves without ink stays gold.

## What's only tested

- **The page.** Tests check that it runs the right rule for each press, and shows and saves the answer. That takes in drawing, gestures, Undo, the words, the layouts, other tabs, and getting the notebook into the browser's storage and back, including older saves. Two `tested claim`s check throughout that the cubes that Hint points out are never out of date, and that the ink on show is the notebook's.
- **The block.** Every cube of all three sizes is tried, to see that a block has the right grids and slices, that no slice is a mirror image, and that a press marks the cube under it.
- **Marking.** Which cubes a drag crosses is tried on random lines. Examples check which marks a drag uses, the press that starts it, and which cubes Fill rock changes.
- **The puzzles.** Tests check that the generator ends, that its fossils curl, that it reveals no spare cube, that its test for needing a join is right, and that the sculpted skeleton follows the bone. To keep each number the same puzzle, they pin Pebbles 1 to 60, Cobbles 1 to 30, Boulders 1 to 15 and the last two of each, and dig out Pebble 1 and Boulder 1 in the browser.
- **The rest of a hint's reason.** That means which fault it names, which bone is green, and that its count of ways still holds as it's followed by hand. Each kind of reason is compared with a plain model as its cubes are marked and rock is filled. Tests also check that a hint stays while it's followed, when it goes, and the order of the hints other than joins.
- **Trials.** Tests check that pencil leaves the count of hints and the cabinet alone, that clicks, drags, Space and Fill rock make their marks as yours and in the right order, and that counts, faults and messages are given ink and pencil together. The moves of a trial are also compared with a plain model.
- **When Auto rock runs.** Tests check that it's after each move and only while the switch is on, that it's given the marks from before the move, and that Drop and Start over skip it. They also check the order of its pencil and that it leaves the count of hints alone, and compare its fills with a plain model on all three sizes.
- **Scrolling and graphics.** Tests check that a touch in a scroll marks nothing, and one script stops real glides in Chromium. Another ends Chromium's graphics process, to see that every picture comes back.

## The code

The game is written in Stet, and draws on 2D canvases. The tests need Chromium.

    stet test       # runs the tests, and with --scripts those in test/ too
    stet prove      # proves the claims
    stet release    # writes the site to site/dist

| In site/src | What it has |
|-|-|
| app.stet, views/ | The markup, with each view's styles beside it |
| ../layouts.css | The layouts by name, and every style that depends on the window's size |
| words.stet, commands.stet | The page's messages, and its keys |
| game.stet | The block that's being dug, and the steps that every move goes through |
| game/ | Its parts: saving and other tabs, opening a block, dragging, the buttons, advice and Undo |
| cursor.stet, display.stet | The cube that's pointed at, and how each cube looks |
| scrolling.stet | The rule that a touch in a scroll marks nothing |
| notebook.stet, specimen.stet | What's saved, and how a puzzle is named |
| art/ | The pictures: flat slices, the see-through block, the crumbling and the skeleton |
| rules/ | The block, the scan, the generator and the hints' methods, with no vars or views |
| rules/dig.stet, rules/dig/ | A puzzle with its ink and pencil, and parts for trials, Auto rock and bringing marks back |
| rules/advice.stet | What Hint points out, and whether that survives a change |
| rules/settled.stet, plausible.stet, counting.stet, lemmas/ | Only proofs. The top of settled.stet says why the hints are true and never run out |
| tests/ | The page's tests by subject, and their helpers. Tests of one rule or one view are beside it |

In the code, `ink` is the ink alone and `shown` is ink and pencil together. A function that takes `marks` works on whichever it's given. The notebook's `marks` is ink, since saves use that name.

Saved marks and links name a puzzle by its size and number. So a change to the generator or to the hints' methods can change the puzzles under them, which specimen.tests is there to catch.

The page uses Stet's look, icons, dialog, tooltips, shortcuts, undo and gestures. It leaves out these parts:

- It has no tabs, since a deduction hops between directions, so all the slices are shown together.
- It has no toasts, since a hint has to stay while it's being followed.
- It has no panes or zoomable, since the slices size themselves to the window, and the model is turned and not panned.

## The rules in full

These add to How to play, and a change to the code has to keep them all.

### Puzzles

- The generator reveals cubes until the hints' methods can finish the block without guessing, and then hides again any that it can spare. It keeps only puzzles in which the methods for one slice get stuck where a join is needed.
- Those methods see only the scan and the marks. A cube is bone if the skeleton can't be joined without it, and rock if the skeleton can't reach it. Within a slice, a cube is settled if one mark would plainly contradict the list, or if it's the same in each of the last few ways to finish that slice.

### Marking

- A drag changes only the cubes that are marked like its first, or the open ones if that was revealed.
- Scrolling, or stopping a scroll, never changes a cube, except during a drag with the mouse. So a touch leaves no mark if it turns into a scroll or a pinch, or if it lands while the page is scrolling, even if it then slides sideways.
- If there's no white frame, Space brings it back.
- Counts, ticks, dimmed sizes and faults read ink and pencil together. If no slice has a fault but the marked bone can't be joined, the page says "Rock has cut the skeleton apart", in a trial or out of one.
- Start over asks first. It leaves only the revealed cubes, and drops any trial in the same step. Undo brings it all back, until the page is reloaded or the block is left.

### Hints

- Hints look at the ink alone, so Hint finds the same advice whatever is in pencil. Cubes that join the skeleton come first. Showing wrong marks counts as a hint too.
- A second press works in ink, replaces any pencil on those cubes, and leaves a trial on, unless it finishes the block.
- A hint stays on show for as long as the ink is unchanged, even through Undo, Redo or another tab's pencil. It shrinks as you follow it by hand.
- The reason that a hint shows is true of the ink on show. So it's hidden while a drag that's under way has changed ink that it rests on.
- A hint's words take the place of a fault's, whose slice is red anyway. "Rock has cut the skeleton apart" and "That fits" are said under it.

### Trials

- There's one trial at a time. In it, clicks, drags, Space and Fill rock work in pencil, and treat inked cubes like revealed ones. A cube never has both pencil and ink, and there's no pencil outside a trial.
- Pencil never alters ink, except by Keep or Rule it out. After Drop, the marks, the count of hints and the cabinet are as if nothing had been penciled.
- The idea is the oldest pencil mark still standing that you made, and never one of Auto rock's. It's flagged in its three slices. A mark that's changed counts as new, and as yours. A drag's cubes count in the order crossed, and Fill rock's in reading order.
- Rule it out needs no fault. With no pencil marks, only Drop is enabled. If all the pencil is Auto rock's, nothing is flagged and Rule it out is disabled.
- Only ink finishes a block. When ink and pencil bone together keep both rules, the page says "That fits. Keep it to finish the block."
- Starting a trial, each pencil move and each ending is one step for Undo.

### Auto rock

- The switch is off at first, is one setting for all blocks and tabs, and lasts through a reload.
- Only while it's on, a move that makes a slice's bone match its list, where it didn't before, turns that slice's open cubes to rock. It changes no other cube. Matching goes by the marks on show, right or wrong, as it does for Fill rock. If all the marks are right after a move, so is every cube that's filled.
- A move is a click, a drag, Space, a hint's second press or Rule it out. A drag is judged once, when it ends, by how the switch is set then. A canceled touch, flipping the switch, opening a block, Undo, Redo, Start over, Keep and Drop fill nothing.
- The fill is ordinary rock, and is part of its move's step for Undo. It doesn't count as a hint.
- A gold hint stays on show through a fill, less any of its cubes that were inked, and any ways that it counts are counted again. Red frames go when a fill is inked, as they do after Fill rock, since the new rock may be wrong too.
- In a trial the fill is in pencil, even after a hint's second press. It comes after the move's own marks, slice by slice in reading order.

### Saves and tabs

- Each block's trial is saved with its ink, along with its order and who made each mark. In a save that doesn't say who, all the pencil is yours.
- Tabs share their marks and trials. When another tab marks the same block, this one's Undo starts afresh, and any drag that's under way is dropped.
- If a tab missed the end of a trial, its next pencil move only catches it up, so that a guess never lands in ink.

## Limits

- The page counts as scrolling until it has been still for 0.2 s, or longer if it's busy. A finger or a pen on a slice is ignored for that long, even if it was a hint that scrolled to its cubes. The tools don't scroll, so it's left to the browser to hold back a touch that stops a glide on one of them, as Chromium does. Touch has only been tried by emulation.
- The notebook is one value in local storage. A browser that's killed can lose its last minute, and if two tabs save within a few milliseconds, one save may be lost. If any of it can't be read, the page starts an empty one without a word, and the old text is kept under "notebook.unread".
- A cabinet with hundreds of fossils takes seconds to open, and to come back if the browser's graphics restart.
- Pebbles may repeat, since a number must always name the same puzzle. 622 of the 9,999 have a lower number's bone. The first is No. 290, which repeats No. 119. No Cobble or Boulder does.
- Tests pin 111 of the puzzles, so a change that altered only others would go unnoticed.
