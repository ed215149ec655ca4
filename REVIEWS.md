# Reviews

The six bugs below have since been fixed, and the owner has left the other points as they are.

## 2027-01-09, second review, at 878e754

This one looked where the review below didn't. No code has changed since, so that one's findings still stand. No wrong answer or panic was found. There are three bugs, and the first can lose a chain. Chains are written as in TICKET.md.

### Bugs, worst first

1. **Undo can leave the puzzle and lose a chain, when it goes back through a win.** On Coin purse, add `AB`, which closes it. Remove the `B`, and add `AbA`, so the chain is `AAbA`. Tab to the Undo button, and press Enter five times, quickly or a second apart.
   - Right: five steps are undone, which leaves `A`, and Redo can bring `AAbA` back. The player used only Undo, and never moved the focus.
   - Seen: the fourth press brings back `AB`, and the focus jumps to Next puzzle. The fifth opens Pencil case. After Back, Coin purse has `AB`, Undo and Redo are both disabled, and `AAbA` is gone for good. The best is kept.
   - A finger loses Undo at the same step, though no chain. With touch at 360 by 640, close Backpack with `cABaDcddCaC`, scroll down to the tools, and tap Remove and then Undo. The controls jump to their top, Undo is off the screen, and the disabled tray is under the finger.
2. **A double click on a segment's × in the workshop removes two segments.** Open `?workshop=d-drd.rd-sdd.ss-r`, and double-click Remove A. A double tap does the same.
   - Right: A goes, and `rd-sdd.ss-r` is left. The player never aimed at B, and the second click is dropped elsewhere on the page, as after choosing a puzzle or Play this set.
   - Seen: only `ss-r` is left, which is now lettered A. One Undo brings back only B, and a second brings back A.
3. **In a small window that's wider than it's tall, the buttons hide the top's slider.** With a mouse at 600 by 520, on `?set=r-rr`, add `AAaAA`, go to the top, and add `a`.
   - Right: the slider shows, and Join's offer stays on the picture, as they do at 600 by 512. SPEC.md has the slider show how far the teeth agree.
   - Seen: the picture is only 152 pixels wide. The Top/Bottom/Mirror panel and Join's offer cover two thirds of the slider, and the offer sticks out 36 pixels, over the first letters of the heading and of the line under it. At 683 by 625, which is half of a small laptop's screen, they cover both sides of the slider, but not the heading.

### For the owner to decide

- **The fanfare can play for an open zipper.** Close Coin purse and Undo, then Redo and at once Undo again. All four notes still play.
- **At a high zoom, the win is hard to read.** At 320 by 256, which is a laptop at 400%, close Hoodie. The badge covers most of the zipper, and Next puzzle lies over "All 24 pairs of teeth match." README.md promises nothing at that size.

### What was tried

All of it was on the released site, in Chromium.

- 210 homemade sets, picked from 40,000 to include the longest searches and solutions. Each verdict and shortest length matched a search written for this review, and each of its solutions closed the zipper on the page. That search also agrees that all twelve supplied solutions are the shortest, with no limit of 64 on the tail.
- Following hints to the end from strayed halves on 25 homemade sets, and asking for them on 25 undecided ones. The 51 sets that Surprise me gave all need at least eight segments.
- Pressing buttons by Tab and Enter, a held key, double clicks, dragging letters by touch across wrapped rows, and letting go of the slider outside the picture.
- 131 Undos in the workshop, and a burst of changes there. After about 50 in a few seconds, the address briefly lags, so a reload just then shows a slightly older design.
- The notes that reach the browser's own audio, with its autoplay rule on, and the switch across a reload.
- Dark mode, forced colors, windows from 320 by 256 to 800 by 600, the site in a folder with a space in its name, and halves of 500 each, where an edit took at most 0.4 seconds.

## 2027-01-09, at b991593

No wrong answer, lost chain or panic was found. There are three faults of layout, which show only on a touch screen. To see them in a test, call `add_touch_screen()` before `visit`. Chains are written as in TICKET.md.

### Bugs, worst first

1. **Cut is off the side of a small phone.** With touch at 568 by 320, or at 320 by 568, add `babAB` on Hoodie, and scroll down to the tools.
   - Right: "A loop of 4 segments" has its Cut button beside it, as it does with a mouse at those sizes. TICKET.md asks for the button, and a phone has no key X.
   - Seen: only 7 of Cut's 47 pixels are on the screen, with none of its label, and 3 or 4 of Start over's 44. They can be reached only by scrolling the controls sideways. At 360 by 640, Cut fits, but touches the screen's edge.
2. **Mirror covers part of the status line.** With touch at 360 by 640, add `B` on Hoodie, and tap Top. The ticket's case 8 shows it too.
   - Right: Top, Bottom and Mirror stay on the picture, as they do with a mouse, and the status line is whole. It's what a player plans by.
   - Seen: once the aim has appeared, their panel ends 20 pixels below the picture, and cuts the tops off the status line's first letters, such as those of "The left" or "Jammed".
3. **A jam at the top pushes Turn and Remove partly off the screen.** With touch at 360 by 640, on Jeans, add `b`, tap Top, add `B`, and tap Hint.
   - Right: with up to three segments, Turn and Remove show at this size, as README.md says.
   - Seen: the jam moves the tray and the tools down by 23 pixels, which it doesn't with a mouse. The hint moves the tools 8 more, so that their lowest 7 are off the screen. They can still be read and tapped.

### For the owner to decide

- **Cut can cost a win that was one click away.** On `?set=r-rr.r-rrr`, with `AAa` at the bottom and `b` at the top, both Join and Cut are offered. Cut leaves `A` and `b`, and Join is gone. README.md says so, and Undo brings it back, but the ticket says that Cut "loses me nothing", and the page gives no warning.
- **Leaving a puzzle forgets its Undo.** On Hoodie, with `BABa` at the bottom and `ab` at the top, Mirror at the top replaces the bottom with `BA`. After Workshop and Back, or a reload, `BABa` can't be brought back. README.md gives such a limit only for the workshop's Undo.
- **A damaged save loses every best, without a word.** With the last character of the saved progress removed, the page opens as it does for a newcomer. The old text is kept under another key, but nothing says so. I could cause this only by hand.
- **Cutting a closed zipper plays the fanfare again** (the ticket's case 4), though only closing is meant to.

### What was tried

All of it was on the built site, in Chromium.

- 4,200 random steps on 12 sets, at both ends, with Cut, Join, Mirror, Unjam, picking, Undo, Redo and reloads. The chain, status line, loop, marks, Join and best matched a model written for this review after every step.
- Cut, Remove, Undo, Mirror and adding in the middle of a drag, and edits while a letter was lifted by its handle or by the keys.
- Two tabs, one of them frozen or brought back by Back. Storage that's full or blocked, which the page reports. Sixteen odd addresses, Caps Lock, keys under a dialog, the notes, and the workshop's Undo and Redo.
- Following hints to the end of all twelve puzzles, at the top and switching ends at random. A hint on a strayed chain of 200 took at most 2 seconds, and an edit on 1,000 segments took 0.3.
- Seven window sizes, with touch and with a mouse.
- Two slips, each in a scratch copy, which both passed `stet prove`: a Turn that also empties both halves, and hints that try each turned segment before its unturned self, unlike the tray. README.md called both of those rules proved.
