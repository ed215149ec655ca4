# Reviews

## 2027-01-09, at b991593

No wrong answer, lost chain or panic was found. There are three faults of layout, which show only on a touch screen. To see them in a test, call `add_touch_screen()` before `visit`. Chains are written as in TICKET.md.

### Bugs, worst first

1. **Cut is off the side of a small phone.** With touch at 568 by 320, or at 320 by 568, add `babAB` on Hoodie, and scroll down to the tools.
   - Right: "A loop of 4 segments" has its Cut button beside it, as it does with a mouse at those sizes. TICKET.md asks for the button, and a phone has no key X.
   - Seen: only 7 of Cut's 47 pixels are on the screen, with none of its label, and 3 or 4 of Start over's 44. They can be reached only by scrolling the controls sideways. At 360 by 640, Cut fits, but touches the screen's edge.
2. **Mirror covers part of the status line.** With touch at 360 by 640, add `B` on Hoodie, and tap Top. The ticket's case 8 shows it too.
   - Right: Top, Bottom and Mirror stay on the picture, as they do with a mouse, and the status line is whole. It's what a player plans by.
   - Seen: once the aim has appeared, their panel ends 20 pixels below the picture, and cuts the tops off the status line's first letters, such as those of "The left" or "Jammed".
3. **A jam at the top pushes Turn and Remove partly off the screen.** With touch at 360 by 640, on Jeans, add `b`, tap Top, add `B`, and tap Hint.
   - Right: with up to three segments, Turn and Remove show at this size, as README.md says.
   - Seen: the jam moves the tray and the tools down by 23 pixels, which it doesn't with a mouse. The hint moves the tools 8 more, so that their lowest 7 are off the screen. They can still be read and tapped.

### For the owner to decide

- **Cut can cost a win that was one click away.** On `?set=r-rr.r-rrr`, with `AAa` at the bottom and `b` at the top, both Join and Cut are offered. Cut leaves `A` and `b`, and Join is gone. README.md says so, and Undo brings it back, but the ticket says that Cut "loses me nothing", and the page gives no warning.
- **Leaving a puzzle forgets its Undo.** On Hoodie, with `BABa` at the bottom and `ab` at the top, Mirror at the top replaces the bottom with `BA`. After Workshop and Back, or a reload, `BABa` can't be brought back. README.md gives such a limit only for the workshop's Undo.
- **A damaged save loses every best, without a word.** With the last character of the saved progress removed, the page opens as it does for a newcomer. The old text is kept under another key, but nothing says so. I could cause this only by hand.
- **Cutting a closed zipper plays the fanfare again** (the ticket's case 4), though only closing is meant to.

### What was tried

All of it was on the built site, in Chromium.

- 4,200 random steps on 12 sets, at both ends, with Cut, Join, Mirror, Unjam, picking, Undo, Redo and reloads. The chain, status line, loop, marks, Join and best matched a model written for this review after every step.
- Cut, Remove, Undo, Mirror and adding in the middle of a drag, and edits while a letter was lifted by its handle or by the keys.
- Two tabs, one of them frozen or brought back by Back. Storage that's full or blocked, which the page reports. Sixteen odd addresses, Caps Lock, keys under a dialog, the notes, and the workshop's Undo and Redo.
- Following hints to the end of all twelve puzzles, at the top and switching ends at random. A hint on a strayed chain of 200 took at most 2 seconds, and an edit on 1,000 segments took 0.3.
- Seven window sizes, with touch and with a mouse.
- Two slips, each in a scratch copy, which both passed `stet prove`: a Turn that also empties both halves, and hints that try each turned segment before its unturned self, unlike the tray. README.md called both of those rules proved.
