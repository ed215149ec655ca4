# The Uneven Zipper

This is a puzzle in a web page. Each zipper segment has a few shaped teeth on its left tape and a different number on its right. You chain copies of the segments until both tapes match all the way and end together. There are twelve puzzles, whose shortest chains run from 2 segments to 54, and a workshop for designing and sharing your own.

## Run it, and close a zipper

The page is written in Stet, and needs Node 22.15 or later to build. Stet's pages are experimental, and this one has been tried only in Chromium.

    stet run --watch

Open http://127.0.0.1:8080/?puzzle=purse. This is Coin purse, which has two segments. Their teeth are read from the bottom up.

| Segment | Left tape | Right tape |
|-|-|-|
| A | square, round, diamond | square |
| B | round | round, diamond, round |

1. Click **A**. The slider joins the two squares, and the status line says "The right tape needs 2 teeth". Those are round and diamond, and they're called the *tail*.
2. Click **B**. Both tapes now read square, round, diamond, round, and the status line says "Zipped!"

To publish the page, run `stet release`. It writes site/dist, which works in any folder of a static host.

## A set in an address

A tooth is `r`, `d` or `s`, for round, diamond or square. A segment is its left teeth, a hyphen and its right teeth, each from the bottom up, and dots separate the segments. A set has one to five segments, with one to four teeth on each tape, and no segment's tapes are the same length.

| Address | What it opens |
|-|-|
| `?set=srd-s.r-rdr` | It plays the two segments above as a homemade set. |
| `?workshop=srd-s.r-rdr` | It opens them in the workshop. |
| `?puzzle=jeans` | It plays a supplied puzzle, by its name in site/src/puzzle.stet. |

Saves and tests write a chain by its letters, in lower case for a turned segment, so `Ab` is A and then B turned.

## The rules

### Building a chain

- The zipper closes only when its two complete lists of teeth are identical and not empty. The slider stops at the first mismatch, which is a *jam*, and **Unjam** takes back the segment that jammed and any after it.
- Click a segment, or press its letter, to add it, and hold Shift to add it turned. Pointing at one previews it, and a closed zipper takes no more. Turning is half a turn on the table, so it swaps the tapes and reverses the teeth.
- Dotted outlines show the tail. The status line gives its length and as many teeth as fit. A button such as **+8 more** opens the whole tail, which follows the chain if another tab changes it.
- **Turn** (T) and **Remove** (Backspace) act on the letter that you've picked by clicking it, or else on the last segment. Drag a letter to move it. A letter stays picked through a Turn or a drag, and any other step or a change of ends lets go of it.

### Working from both ends

- A chain has a bottom half, which grows up, and a top half, which grows down. **Bottom** and **Top** (S) choose your end. The picture, the status line, the tray and the tools are for that half, whose last segment is the one next to the gap. At the top, teeth are matched downward, and segments are drawn and named as they'll finally lie.
- The letters list both halves in finished order, with the gap marked. A turned letter is upside down, with a small arrow. Clicking or dragging a letter takes you to its end, and a drag stays within its half.
- The *aim*, under the status line, is the tail that would meet the other half, read from your end, unless that half is jammed, which it then says. Once it has appeared, it keeps its room until you leave the puzzle.
- After an edit, the halves become one chain if the bottom followed by the top closes. Failing that, if your half closes by itself, it becomes the chain and the other is dropped. Either win leaves you at the bottom, with the top empty, and with Top and Mirror disabled.
- **Join** (J) is offered when a start of the bottom and an ending of the top would close, with at least one segment from each. It keeps the shortest such chain, or on a tie the one with more of the bottom, and drops the rest.
- **Mirror** (M) replaces the other half with yours, turned end for end. It's disabled while yours is empty.

### Cutting out a loop

- A *loop* is a run of segments, before any jam, after which the unmatched teeth are what they were before it: the same shapes, in the same order, on the same tape. A start that closes by itself is one, but the whole of a closed zipper is never offered.
- Your half's loop is named over the tools, and its letters are hatched and underlined, even if the zipper jams further on or is closed. Of several, it's the first to be completed, counting from your half's stop.
- **Cut** (X) takes out just those segments, and then any loop that remains is offered. An open half keeps its tail, and a closed zipper stays closed, which may improve your best. A Join that lay inside the loop goes with it. With no loop, X does nothing.

### Hints and searches

- **Hint** (H) names a next segment for your half, or says how many to take back. Any step or a change of ends puts it away.
- If one segment would close the two halves, the hint names the first such in the tray, unless you're at the bottom with the top empty. Otherwise it follows the shortest known solution for as long as your half does, even if an earlier segment in the tray would close the zipper too.
- If you've strayed from that solution, a hint searches 3,000 tails from your half, and then from each shorter start of it. That takes about half a second for 50 segments.
- Every supplied puzzle has a known solution. A homemade set is searched, and "can never close" if every tail that it can have was tried. It's "undecided" if the search has tried 20,000 tails, or finds nothing after passing over a tail of more than 64 teeth.

### Undo, saves and other tabs

- An edit and the closing that it causes are one step, and so are Join, Cut and **Start over**, which empties both halves. Changing ends isn't a step for Undo, and nor is a Mirror that changes nothing, though that still puts away the hint and the picked letter.
- **Undo** (Ctrl+Z) and **Redo** (Ctrl+Shift+Z) take you to the end where the step was made, unless the zipper is then closed. Leaving or reloading a puzzle forgets its steps.
- Both halves and your best are kept in the browser, under the puzzle's set, so a homemade copy of a supplied puzzle shares them. If the save can't be read, the page starts again with no chains and no bests.
- Tabs on the same puzzle show the same chain, and either can undo the other's steps, each of which was made at the end where its tab was. A tab opens at the bottom, and keeps its own end until the zipper closes.
- Closing the zipper by an edit, or opening a closed puzzle, puts the focus on **Next puzzle**, or on **More puzzles** after the last. Undo, Redo, another tab's step and a Cut that keeps it closed leave the focus alone.
- Undo and Redo stay in their place on the screen, and keep the focus when they run out. Undo moves only if it takes back another tab's step at the other end, and so brings up the aim for the first time.

### The workshop

- The workshop searches a set as you design it, and **Surprise me** invents one that closes.
- Its Undo brings back any design that was replaced, until the page is reloaded. A saved design that can't be read gives way to a newcomer's.
- A double click or tap on a segment's × removes just that one.

### Sound and small screens

- With the sound on, each pair that your slider climbs past plays its shape's note, and on the way back it plays the pair that it comes to. A jam plays a low note. Any step of yours that leaves the zipper closed plays a fanfare, even if it's then undone.
- From 320 by 568 up, held either way, by touch or by mouse, no control needs sideways scrolling. Nothing is promised in a smaller window.
- In those windows, the panel with Top, Bottom and Mirror, and Join's offer, never cover the slider, the heading or the status line. They lie on the cloth, or in a bar under the picture where there's too little cloth. A loop's offer never moves the tray or the tools, or hides the slider, Join or the win's badge.

## What's proved, and what's only tested

    stet prove --thorough
    stet test --thorough --scripts    # takes about 15 minutes, and needs Chromium

### The rules are proved, for every chain and set

| Rule | What's proved |
|-|-|
| Closing | A zipper closes, and halves become one, exactly as above. No edit leaves halves apart that should be one. |
| The slider | At either end, it joins every pair up to the first mismatch or a tape's end, and no more. Adding to a jam never closes it. |
| The tail | It's exactly what the shorter tape lacks. The status line gives its length, shows or counts every tooth, and hides none if all fit. |
| The aim | It has a tail just when the other half does, and the halves then close exactly when that's your tail. |
| Edits | A chain holds only its puzzle's segments. Adding, turning, removing, moving and taking back each do just that. Turning twice changes nothing. |
| Unjam | It keeps the longest start of the bottom that isn't jammed. |
| Join, Mirror | Join finds a meeting exactly when there is one, and both do as above. |
| Cut | The first loop is found exactly when one can be cut. Cut takes out just that, and keeps your tail, your jam or your win. |
| Searches | A chain that's found closes, and a shorter one is missed only if its tail passes 64 teeth, which takes at least 44 segments. "Can never close" is true, and "undecided" means that a limit above was reached. |
| Hints | A hint's segment begins a way to close. It takes back only to where there's a way on, and no further than its search has to. A supplied puzzle, or a set that you've closed, always gets one of those hints. |
| Hints for two halves | If one segment would close them, the hint names one that does, unless you're at the bottom with the top empty. |
| No hint | A set that might close gets no way on only if every start of your half can't close or is beyond the search. "Undecided" means that the whole half is beyond it, and a jammed half is always told that it can't close. |
| Supplied puzzles | Each opens with its name, its set and its solution. |
| Surprise me | It gives three segments with a solution that uses them all, is at least eight long, and is as short as the search could find. |
| Saves | Whatever was saved, a best is the length of a chain that closes. Saving keeps both halves and the other puzzles, and sets a best just when you've closed it with fewer. Sets and chains read back as they were written. |
| Workshop link | It opens a workshop whatever was saved, with the saved design if that can be read. |
| Words | "Can never close", "Undecided" and "Zipped!" are said only when that's the answer. The workshop doubts that there's a chain only for an undecided set that you haven't closed. |
| Silence | No note starts without asking whether the sound is on, and hearing that it is. One that has begun dies away by itself. |

These parts of the rules are only tested:

- The status line measures how many teeth fit.
- Adding, turning, removing and moving change nothing else on the way to the closing rule.
- Unjam keeps the longest ending of the top that isn't jammed.
- A search stays within its limits, and Surprise me comes to an end.
- Hints follow the known solution, name the first in the tray that closes two halves, and lead to the end.
- All twelve puzzles open and can be won, and their solutions are the shortest.
- A hint, the heading and the badge give the right segment and numbers.

The proofs don't cover a call that panics or never ends. These conditions are checked as the page runs, and panic if they fail:

- A supplied solution has to close its puzzle, each time that the puzzle is opened.
- A segment that's added or saved has to be the puzzle's own. An edit has to name a place in the chain, and a move or a cut has to stay within its half.
- A homemade set has to have one to five segments, lettered in order.

### The page is only tested

Nothing proves that a button applies the right rule, that the page shows its answer, that the sound follows its switch, or that the browser keeps a save.

- **Playing.** What the page says and draws is compared with a plain model after each step of all twelve solutions, and of random games at both ends. Its words and letters are also compared in two tabs at once. Most keys, the Cut button, dragging, addresses, old saves, opening the whole tail and where the focus goes on a win have only fixed examples.
- **Undo.** It and Redo go through a random game in each of eight windows, and keep the focus and their place.
- **The workshop.** Random clicks show that each control changes just its own part, and that Undo goes through every design. Double presses and damaged settings are tried too.
- **Layout.** Sideways scrolling, and what the panel and Join cover, are measured in 28 windows, by touch and by mouse. Other tests, mostly by mouse, find that the tail's teeth are whole and move no button, and that a loop's offer moves and covers nothing. From 360 wide up, the tray's buttons are one size, with each segment next to its turned self. With up to three segments, Turn and Remove show at 360 by 640. A wider font than Chromium's could wrap a line that the tests find whole.
- **Sound.** A fake speaker hears each pair's note once and in order, the jam and the fanfare, and nothing when you change ends or mute either of two tabs. No test hears the browser's own audio.

## The code

It's all in site/src, with each file's tests and styles beside it.

| Part | Files |
|-|-|
| The rules | segment, zipper, halves, meeting, loops, tail, search, hint, puzzle |
| What the search's limits mean, for its claims | reach |
| Other plain code | board, sketch, notation, progress, screen, geometry, camera, row, words, commands |
| State | game, designs, motion, saved, sound, speaker |
| Views of a puzzle | play, layout, stage, tape, teeth, status, tray, aids, strip, ends |
| Other screens | app, frame, shelf, help, workshop, bench |
| Small shared views | undoing, measured, room |

Three places explain the most. game.stet has a table of what each step does to the picked letter, the hint, the focus, the sound and the save. halves.stet says which of the top half's two shapes is used where. layout.css lists the five layouts, and says where their numbers come from.

Three test files have no code beside them. model.tests is the plain model, which play.tests compares the page with, and which calls none of the page's code. cutting.tests has the page's examples of loops, and fitting.tests checks that everything fits its window. The tests' helpers are in testing/:

| File | What it does |
|-|-|
| devices | It opens a muted tab or window, and lists the windows to try. |
| moves | It clicks, taps and scrolls. |
| reading | It reads back what's drawn and listed. |
| boxes | It says whether a box is in view, or clear of another. |
| saves | It puts saved progress in the browser. |
| chains | It reads written sets and chains, for the tests of the rules. |

The page uses Stet's look, icons, dialog, toasts, tooltips and shortcuts, with extra/sortable for the chain and extra/undo for both histories. It leaves out extra/zoomable, which pans over a fixed picture, since here the view follows the slider and only the rows in view are drawn. It leaves out widgets/tabs too, since each screen has its own address, and Bottom and Top have no panels of their own.
