// The Uneven Zipper. This file has the bar along the top, and chooses the screen by the address.
import icons { Icon }
import router
import site
import widgets/toasts
import widgets/tooltips
import ./notation
import ./play { Play }
import ./puzzle { Garment, Puzzle }
import ./saved
import ./screen { Screen }
import ./segment { Segment }
import ./shelf { Shelf }
import ./workshop { Workshop }

// Screens differ only in the query, so the site works in any folder of any host.
const config = site.Config { base: "./" }

view Page() {
  // This is chosen once, so that closing a zipper doesn't whisk it away.
  var first_garment = saved.progress.first_open() else Garment.purse
  var is_browsing = false

  live showing = Screen.of(router.query("puzzle"), router.query("set"), router.query("workshop"))
    else :supplied(@first_garment)

  <div class="app">
    <header class="bar">
      <span class="name">"The Uneven Zipper"</span>
      <button class="ghost" on.click={@is_browsing = true}>
        <Icon name={icons.layout_grid}/><span class="label">"Puzzles"</span>
      </button>
      <a class="button ghost" href="?workshop={saved.settings.design}">
        <Icon name={icons.pencil_ruler}/><span class="label">"Workshop"</span>
      </a>
    </header>
    match @showing {
      :supplied(garment) => <Play
        key={garment}
        puzzle={garment.puzzle()}
        on.browse={@is_browsing = true}
      />
      :homemade(segments) => <Homemade
        key={notation.write_set(segments)}
        segments={segments}
        on.browse={@is_browsing = true}
      />
      :workshop(sketches) => <Workshop sketches={sketches}/>
      :broken_link => <BrokenLink on.browse={@is_browsing = true}/>
    }
    if @is_browsing {
      <Shelf
        current={if @showing is :supplied(garment) { garment } else { none }}
        on.close={@is_browsing = false}
      />
    }
    <tooltips.Tooltips/>
    <toasts.ToastList/>
  </div>
}

// This is a view of its own so that the set is searched only once.
view Homemade(segments: [Segment], on.browse) {
  var searched = Puzzle.homemade(segments)

  <Play puzzle={@searched} on.browse={on.browse()}/>
}

view BrokenLink(on.browse) {
  <main class="broken">
    <h1>"This link has lost some teeth"</h1>
    <p>"It doesn't describe a puzzle. Perhaps it was cut short when it was copied."</p>
    <button class="primary" on.click={on.browse()}>"Choose a puzzle"</button>
  </main>
}
