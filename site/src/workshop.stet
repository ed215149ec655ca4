// The screen on which people design sets of their own.
import browser
import icons { Icon }
import router
import widgets/toasts
import ./bench { Card }
import ./designs
import ./notation
import ./puzzle { Puzzle }
import ./saved
import ./segment { Label, most_segments }
import ./sketch { Sketch }
import ./undoing { HistoryButton }
import ./words

const new_sketch = Sketch { left: [:square], right: [:round, :diamond] }

pub view Workshop(sketches: [Sketch]) {
  <title>"Workshop · The Uneven Zipper"</title>
  <main class="workshop cloth-homemade">
    <header>
      <div>
        <h1>"Workshop"</h1>
        <p>"Design a set of your own. Click a tooth to change its shape."</p>
      </div>
      <div class="buttons">
        <HistoryButton
          direction={:undo}
          has_step={designs.can_undo(sketches)}
          on.click={designs.undo(sketches)}
        />
        <HistoryButton
          direction={:redo}
          has_step={designs.can_redo(sketches)}
          on.click={designs.redo(sketches)}
        />
        <button
          on.click={
            invented = sketch.invent(Random.below(1 << 48))
            designs.change(sketches, it => it = invented)
          }
        >
          <Icon name={icons.dices}/>"Surprise me"
        </button>
      </div>
    </header>
    <Findings key={notation.write_sketches(sketches)} sketches={sketches}/>
    <div class="bench" tabindex="-1">
      for at, design in sketches key at {
        <Card
          label={Label(at)}
          sketch={design}
          can_remove={sketches.size > 1}
          on.change={designs.change(sketches, it => it[at] = value)}
          on.remove={designs.change(sketches, it => _ = it.remove(at))}
        />
      }
      if sketches.size < most_segments {
        <button
          class="plain another"
          on.click={designs.change(sketches, it => it.push(new_sketch))}
        >
          <Icon name={icons.plus}/>"Add a segment"
        </button>
      }
    </div>
  </main>
}

// Give it a `key`, so that one set's verdict is never shown for another.
view Findings(sketches: [Sketch]) {
  live segments = sketch.to_segments(sketches)
  var searched: Puzzle? = none

  // The pause keeps a burst of clicks from waiting for a search after each.
  task run_search {
    set = @segments else return
    await sleep(250ms)
    @searched = Puzzle.homemade(set)
  }

  action copy_link() {
    skip if running

    link = "{window.origin}{window.location.pathname}?set={notation.write_sketches(sketches)}"
    if await Clipboard.write(link) {
      toasts.show("The link is copied.", kind: :success)
    } else {
      toasts.show(
        "This browser wouldn't copy it. Play the set, and share that address.",
        kind: :error,
      )
    }
  }

  (title, detail) = match (@segments, @searched) {
    (none, _) => ("Not a set yet", "Each segment needs more teeth on one tape than on the other.")
    (_, none) => ("Searching…", "Trying the shortest chains first.")
    (_, some(puzzle)) => words.verdict_text(puzzle.verdict, saved.progress.best(puzzle))
  }

  <section class="findings" class.closable={@searched?.verdict is some(:closable(_))}>
    <div role="status"><h2>{title}</h2><p>{detail}</p></div>
    <div class="buttons">
      <button disabled={@segments is none} on.click={copy_link()}>
        <Icon name={icons.link}/>"Copy link"
      </button>
      <button
        class="primary"
        disabled={@segments is none}
        on.click={router.push("?set={notation.write_sketches(sketches)}")}
      >
        "Play this set"
      </button>
    </div>
  </section>
}
