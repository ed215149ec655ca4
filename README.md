# The Uneven Zipper

A puzzle in a web page. Each zipper segment has a few shaped teeth on its left tape and a different number on its right. Chain copies of them, turning some end for end, until both sides match all the way and end together. There are twelve puzzles, whose shortest chains run from 2 segments to 54, and a workshop for designing and sharing your own.

    stet run --watch    # serves it at http://127.0.0.1:8080
    stet release        # writes the site to site/dist, which works in any folder of a static host

It's written in Stet, and needs Node 22.15 or later to build. Stet's pages are experimental, and this one has been tried only in Chromium.

## Playing

- Click a segment, or press its letter, to add it. Shift and the letter adds it turned. Pointing at one previews it.
- Dotted outlines show the unmatched tail, which is what the side that's behind needs next.
- **Turn** and **Remove** act on the last segment, or on the one whose letter you've clicked. Drag a letter to move it.
- **Hint** names a next segment, or says how many to take back.
- The **Workshop** searches a set as you design it, and **Surprise me** invents one that closes. A set has up to five segments, with one to four teeth on a tape.

Your chains and best results are kept in the browser. If two tabs play the same puzzle, the later change is the chain that's kept.

## Where the brief was open

- **End for end** is half a turn on the table, so it swaps the tapes as well as reversing the teeth.
- **A search runs out** on a homemade set when it has tried 20,000 tails, or when it finds nothing after passing over a tail of more than 64 teeth. Both are reported as undecided. If it has tried every tail that the set can ever have, it says that the set can never close.

## The rules, and how they're kept

These are proved, for every chain and set:

- The zipper closes exactly when its two complete lists of teeth are identical and not empty.
- The slider joins every pair of teeth up to the first mismatch or the end of a tape, and no more.
- The tail is exactly what the shorter side lacks, and nothing that's added after a jam can close the zipper.
- Turning a segment swaps and reverses its tapes, and turning it twice changes nothing.
- A chain that a search finds does close, and uses only the set's segments. A search says "can never close" only if no chain of any length does. So one that runs out with neither answer can only say "undecided".
- A segment that a hint suggests begins a way to close the zipper, and there's a way on from wherever a hint says to go back to. A supplied puzzle always has a hint.

Every supplied puzzle has a known solution. That's checked by the closing rule each time that the puzzle is opened, and the tests play all twelve to the end.

These are only tested:

- That the search finds a solution when there's one within its budget, and that it finds a shortest one. It's compared with trying every short chain of several hundred small sets.
- That following hints one after another reaches the end.
- Editing a chain, Unjam, undo, saving, links and the workshop's controls.
- What the page draws and says, including that the moving slider is never drawn past a mismatch.

The sounds aren't tested, beyond the switch that turns them off.

    stet prove --thorough
    stet test --thorough --scripts    # many of the page's tests need Chromium

## The code

It's all in site/src, with each file's tests and styles beside it.

| | Files |
|-|-|
| The rules | segment, zipper, tail, search, hint, puzzle |
| Other plain code | board, sketch, notation, progress, screen, geometry, camera, words, commands |
| State | game, motion, saved, sound |
| Views | app, frame, play, stage, tape, teeth, tray, status, aids, strip, shelf, help, workshop, bench |

The page uses Stet's look, icons, dialog, toasts, tooltips and shortcuts, with extra/sortable for the chain and extra/undo for its history. It leaves out extra/zoomable, which pans over a fixed picture: here the view has to follow the slider by itself, and only the rows in view are drawn. It leaves out widgets/tabs too, since each screen has an address of its own.
