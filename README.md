# The Uneven Zipper

A puzzle in a web page. Each zipper segment has a few shaped teeth on its left tape and a different number on its right. Chain copies of them, turning some end for end, until both sides match all the way and end together. There are twelve puzzles, whose shortest chains run from 2 segments to 54, and a workshop for designing and sharing your own.

    stet run --watch    # serves it at http://127.0.0.1:8080
    stet release        # writes the site to site/dist, which works in any folder of a static host

It's written in Stet, and needs Node 22.15 or later to build. Stet's pages are experimental, and this one has been tried only in Chromium.

## Playing

- Click a segment, or press its letter, to add it. Shift and the letter adds it turned. Pointing at one previews it.
- Dotted outlines show the unmatched tail, which is what the side that's behind needs next. The status line gives its length, and as many of its teeth as fit. If some don't, a button such as **+8 more** opens the whole tail, which follows the chain if another tab changes it.
- **Turn** and **Remove** act on the last segment, or on the one whose letter you've clicked. Drag a letter to move it.
- **Hint** names a next segment, or says how many to take back.
- The **Workshop** searches a set as you design it, and **Surprise me** invents one that closes. A set has up to five segments, with one to four teeth on a tape. Its **Undo** brings back any design that was replaced, until the page is reloaded. A double click or tap on a segment's × removes just that one. A saved design that can't be read gives way to the one that a newcomer gets.
- With the sound on, each pair that the slider climbs past plays its shape's note, a jam plays a low note, and any step that leaves the zipper closed plays a fanfare, even one that's then undone. On the way back, the slider plays the pair that it comes to. Only the slider at your end is heard.

Your chains and best results are kept in the browser. Two tabs on the same puzzle show the same chain, and Undo in either can take back what the other did. Leaving or reloading a puzzle forgets its Undo.

Undo and Redo stay where they are on the screen, and leave the focus where it is, even when they bring back a win or run out of steps. Closing the zipper by an edit puts the focus on **Next puzzle**, and so does opening a puzzle that's closed. Another tab's step doesn't. Undo can move in just one case: if it takes back another tab's step at the other end, and so brings up the aim for the first time.

On a phone from 320 by 568 up, held either way, and in any larger window, no control needs sideways scrolling, by touch or by mouse. The panel with Top, Bottom and Mirror, and Join's offer, never cover the slider, the heading or the status line. They lie on the cloth, or in a bar under the picture where there's too little of it. Nothing is promised in a smaller window.

### From both ends

- A chain has a bottom half, which grows up, and a top half, which grows down from the top stop. **Bottom** and **Top** (key S) choose your end. The picture, the status line, the tray and the tools are for the half that you're at, whose last segment is the one next to the gap. At the top, teeth are matched downward, and segments are drawn and named as they'll lie in the finished zipper.
- The list of letters has both halves in finished order, with the gap marked. Clicking a letter goes to its end, and dragging stays within a half. A turned letter is upside down, and has a small arrow too.
- **The aim,** under the status line, is the tail that would meet the other half, read from your end. If that half is jammed, it says so instead. Once the line has appeared, it keeps its room until you leave the puzzle, so that the buttons below stay still.
- **Closing.** After an edit, the halves become one chain if the bottom followed by the top closes. Failing that, if the half that you're at closes by itself, it becomes the chain and the other is dropped. Either is a win, which leaves you at the bottom with the top empty. Top and Mirror are disabled while it's closed.
- **Join** (key J) is offered whenever a start of the bottom and an ending of the top would close, with at least one segment from each. It takes the shortest such chain, on a tie the one with more of the bottom, and drops the rest.
- **Mirror** (key M) replaces the other half with this one, turned end for end. It's disabled while this half is empty.
- **Hint** is for the half that you're at. But if one segment would make the two halves close, it names the first such in the tray. Switching ends puts a hint away.
- There's one history. An edit and the closing that it causes are one step, and so are Join and **Start over**, which empties both halves. Switching ends isn't a step. Undo and Redo take you to the end where the step was made, unless that leaves the zipper closed.
- Both halves are saved, and shared between tabs. Each tab keeps its own end, and opens at the bottom.

### Loops

- **A loop** is a run of segments after which the unmatched teeth are just what they were before it: the same shapes, in the same order, on the same tape. The top is read from the top down.
- When one can be cut out of the half that you're at, the line over the tools says so, as in "A loop of 4 segments", and its letters are hatched and underlined. Of several, it's the one that's completed first, counting from your half's stop. A jam further on doesn't prevent it, and nor does a closed zipper.
- **Cut** (key X) takes out those segments, and leaves the rest in order, and the other half alone. Your half gets shorter, an open one keeps its tail, and a closed zipper stays closed, which may improve your best. It's one step for Undo. If a loop remains, that's offered next.
- The offer never moves the tray or the tools, or hides the slider, Join or the badge. With no offer, X does nothing.

## Where the brief was open

- **End for end** is half a turn on the table, so it swaps the tapes as well as reversing the teeth.
- **A search runs out** on a homemade set when it has tried 20,000 tails, or when it finds nothing after passing over a tail of more than 64 teeth. Both are reported as undecided. If it has tried every tail that the set can ever have, it says that the set can never close. A hint searches in the same way from your chain, for 3,000 tails, and then from each shorter start of it. On a chain of 50 that has strayed, that takes about half a second.
- **Dragging a letter** of the other half takes you to its end, as clicking it does.
- **A Mirror that changes nothing** isn't a step.
- **Another tab's step** was made at the end where that tab was, so undoing it takes you there. If it closes the zipper, you go to the bottom.
- **A hint at the bottom, with the top empty,** is the one that it has always been, even where an earlier segment in the tray would close the zipper too.
- **A start that closes by itself** is a loop, since no teeth are unmatched before it or after it. But the whole of a closed zipper is never offered, since cutting that would leave nothing closed.
- **Cut keeps your tail, but not always Join.** A meeting that lay inside the loop goes with it, and Undo brings it back.

## The rules, and how they're kept

These are proved, for every chain and set:

- **Closing.** The zipper closes exactly when its two complete lists of teeth are identical and not empty.
- **Two halves** become one chain exactly as "From both ends" says, and no edit, Join or Mirror leaves them apart when they should be one. That rule moves or drops a segment only to leave a closed zipper, and changes nothing while the top is empty.
- **The slider** joins every pair of teeth up to the first mismatch or the end of a tape, and no more. The second one does the same from the top down.
- **The tail** is exactly what the shorter side lacks. A chain that has jammed can't be closed by adding to it.
- **The aim** has a tail just when the other half does, and the halves then close exactly when your own tail is that one.
- **Join** finds a meeting exactly when there is one, and makes its two parts the chain. No other meeting is shorter, or as short with more of the bottom.
- **Mirror** keeps this half, and makes the other its reverse with each segment turned.
- **A loop** is found exactly when your half has one that can be cut, and it's the one that's completed first. Only a run that ends before any jam counts, since past one the unmatched teeth only grow.
- **Cut** takes out just that loop, so your half is shorter, and leaves the other half alone. An open half keeps its tail, a closed zipper stays closed, and a jammed half stays jammed. It never leaves halves that should have become one.
- **The status line's count** is the tail's length. The teeth that its row shows and those that it calls hidden add up to that, and none is hidden if they all fit. Measuring how many fit is only tested.
- **Turning** a segment swaps and reverses its tapes, and turning it twice changes nothing.
- **Editing.** A chain holds only its puzzle's segments. Adding, turning, removing, moving and taking back each do just that, and leave the other segments as they were, each in its own half. For the first four, that's proved of the edit by itself. That nothing else changes before the halves are checked for closing is only tested.
- **Unjam** keeps the longest start of the bottom that isn't jammed. That it keeps the longest such ending of the top is only tested.
- **A search's answers.** A chain that it finds does close, and uses only the set's segments. A shorter solution could be missed only if its tail passes 64 teeth, and such a solution has at least 44 segments. The search says "can never close" only if no chain of any length does.
- **"Undecided."** A homemade set is left undecided for only two reasons. Either more than 20,000 tails come before any solution whose tail stays within 64 teeth, or it has no such solution and its tail can pass 64.
- **Hints.** A segment that a hint suggests begins a way to close the zipper. If a hint says to take some back, there's a way on from there, and taking back fewer would leave a chain that can't close or is beyond a hint's search. You always get one of those two hints on a supplied puzzle, and on any set that you've closed.
- **Hints with two halves.** If one segment would close the halves, a hint names one that does, unless you're at the bottom with the top empty. That it's the first such in the tray isn't proved. Otherwise, the rules for hints here hold for the half that you're at, whether that's the bottom or the top.
- **A hint with no way on.** On a set that might close, you get one only if every start of your chain can't close or is beyond a hint's search. It says "Undecided" only if your whole chain is beyond that search, and it always says that a jammed chain can't close.
- **Supplied puzzles.** Opening one gives a puzzle with its name, its set and its known solution.
- **Surprise me** gives three segments that close. They have a solution that uses all three, is at least eight long, and is as short as any that the search could find.
- **Bests.** Whatever text was saved, a best is the length of a chain that closes that puzzle. Saving a step keeps both halves, and leaves other puzzles alone. It sets a new best just when the zipper is closed with fewer segments than before, so playing never makes a best worse. But if what's saved is damaged and can't be read, the page starts again with no chains and no bests.
- **Notation.** A set or a chain that's written for a link or for saving reads back the same.
- **The workshop's link** in the top bar opens a workshop, whatever text was saved as the design. It opens the saved design whenever that can be read.
- **Silence.** No note starts without first asking whether the sound is on, and hearing that it is. That the answer follows the switch is only tested. A note that has already begun dies away by itself.
- **Words.** The heading, a hint and the workshop's title say "can never close" or "Undecided" only when that's the answer they were given. The status line says "Zipped!" just when the zipper is closed. The workshop says that there may be no chain only of an undecided set that you haven't closed.

Except for silence, the proofs cover the rules and not the page that uses them. They don't say that a button applies the right rule, that the page shows its answer, or that the browser keeps what's saved. Nor do they cover a call that panics or never ends.

These are checked as the page runs, and panic if they fail:

- Each time that a supplied puzzle is opened, its solution is put to the closing rule. That's why it's known to be one.
- A segment that's added, or a chain that's recorded, has to be the puzzle's own, and an edit has to name a place in the chain. A move or a cut has to stay within its half.
- A homemade set has to have one to five segments, lettered in order.

These are only tested:

- That all twelve puzzles open and can be played to the end, and that their solutions are the shortest.
- That a search goes no further than its limits, and that Surprise me comes to an end.
- That following hints one after another reaches the end.
- That a hint's words, the heading and the badge give the right segment and the right numbers.
- What the page draws and says. The status line, the teeth, the outlines, the jam's mark and the slider's height are compared with a plain model at each step of all twelve solutions, and after each of 30 random moves on each of 14 sets. The slider is watched as it climbs, to see that it's never drawn past a mismatch.
- The same at both ends, along with the picture's name, the dimming, the aim, Join's offer, and the loop's offer and marks, after each of 45 random moves in 14 games, six of which press X too. That the top's picture is the right way round has only fixed examples.
- That the buttons make the right edits, and selecting, switching ends, undo, redo and reloading, by those same random moves, in one tab and shared between two. The other keys, the Cut button, dragging, addresses and saves from before there were halves have only fixed examples.
- That Undo and Redo go through every step of a game, and keep the puzzle, the focus and their place on the screen, in one random game in each of eight windows. Their keys, and the focus in a second tab, have only fixed examples.
- That each of the workshop's controls changes just its own part of a design, and that Undo and Redo go through every design, by random clicks. That a double press removes or adds just one segment, in designs of two to five.
- That no control needs sideways scrolling, on eight screens and dialogs, and that the panel and Join's offer cover nothing, in three games. Both are measured in 28 windows, by touch and by mouse.
- That the status line's teeth are whole, fill its row and move no button, for tails of up to 56 in six windows, and for one tail at 57 widths. Opening the whole tail has only fixed examples.
- That the tray's buttons are all one size, with each segment next to its turned self, for one to five segments in 48 windows from 360 wide upward. With up to three segments, Turn and Remove show at 360 by 640, and in three examples so do the aim, the switch and Join, with Cut in one of them.
- That the offer of a loop moves neither the tray nor the tools, and stays clear of them and of the picture, for three chains in six windows.
- That Workshop in the top bar follows that link, with saved settings that are damaged at random.
- That each pair that the slider climbs past plays its shape's note, once and in order, even when the slider jumps, and that switching ends plays nothing.
- That a jam plays the low note and only closing plays the fanfare, and that the switch brings silence, at random moments and from either of two tabs.

The tests listen to a fake speaker, so none hears what the browser's own audio makes of a note. A touch screen's buttons are larger, and the tests of layout use a mouse unless they say otherwise here, apart from Undo's and a few examples. A wider font than Chromium's could wrap a line that they find whole.

    stet prove --thorough
    stet test --thorough --scripts    # most of the page's tests need Chromium, which measures the layout

## The code

It's all in site/src, with each file's tests and styles beside it. model.tests has the plain model that play.tests compares the page with, and cutting.tests has the page's examples of loops. undoing.tests keeps Undo in its place, and fitting.tests measures the page in the windows that devices.tests lists.

| | Files |
|-|-|
| The rules | segment, zipper, halves, meeting, loops, tail, search, hint, puzzle |
| What the search's limits mean, for its claims | reach |
| Other plain code | board, sketch, notation, progress, screen, geometry, camera, row, words, commands |
| State | game, designs, motion, saved, sound, speaker |
| Views | app, frame, play, stage, tape, teeth, tray, status, aids, strip, room, ends, shelf, help, workshop, bench |

The page uses Stet's look, icons, dialog, toasts, tooltips and shortcuts, with extra/sortable for the chain, and extra/undo for its history and the workshop's. It leaves out extra/zoomable, which pans over a fixed picture: here the view has to follow the slider by itself, and only the rows in view are drawn. It leaves out widgets/tabs too, since each screen has an address of its own, and Bottom and Top have no panels: they change what the picture and the same controls act on.
