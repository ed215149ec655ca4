// The Uneven Zipper. This file has the bar along the top, and chooses the screen by the address.
import icons { Icon }
import router
import site
import widgets/tooltips
import ./play { Play }
import ./puzzle { Garment }
import ./saved
import ./shelf { Shelf }

// Screens differ only in the query, so the site works in any folder of any host.
const config = site.Config { base: "./" }

view Page() {
  // This is chosen once, so that closing a zipper doesn't whisk it away.
  var first_garment = saved.progress.first_open() else Garment.purse
  var is_browsing = false

  live garment = Garment.from_name(router.query("puzzle") else "") else @first_garment

  <div class="app">
    <header class="bar">
      <span class="name">"The Uneven Zipper"</span>
      <button class="ghost" on.click={@is_browsing = true}>
        <Icon name={icons.layout_grid}/>"Puzzles"
      </button>
    </header>
    <Play key={@garment} puzzle={@garment.puzzle()} on.browse={@is_browsing = true}/>
    if @is_browsing {
      <Shelf current={@garment} on.close={@is_browsing = false}/>
    }
    <tooltips.Tooltips/>
  </div>
}
