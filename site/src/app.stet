// The Uneven Zipper. This file chooses the screen by the address.
import router
import site
import ./frame { Frame }
import ./notation
import ./play { Play }
import ./puzzle { Garment, Puzzle }
import ./saved
import ./screen { Screen }
import ./segment { Segment }
import ./sound
import ./speaker { Speaker, WebAudio }
import ./workshop { Workshop }

// Screens differ only in the query, so the site works in any folder of any host.
const config = site.Config { base: "./" }

with Speaker = WebAudio {}

// Every note has to get past the switch. package.stet leaves no other way to make a noise.
claim never uses Speaker.play except [sound.pluck]

view Page() {
  // This is chosen once, so that closing a zipper doesn't whisk it away.
  var first_garment = saved.progress.first_open() else Garment.purse

  live asked = Screen.of(router.query("puzzle"), router.query("set"), router.query("workshop"))

  match @asked else :supplied(@first_garment) {
    :supplied(garment) => <Play key={garment} puzzle={garment.puzzle()}/>
    :homemade(segments) => <Homemade key={notation.write_set(segments)} segments={segments}/>
    :workshop(sketches) => <Frame><Workshop sketches={sketches}/></Frame>
    :broken_link => <Frame><BrokenLink/></Frame>
  }
}

// This is a view of its own so that the set is searched only once.
view Homemade(segments: [Segment]) {
  var searched = Puzzle.homemade(segments)

  <Play puzzle={@searched}/>
}

view BrokenLink() {
  <main class="broken">
    <h1>"This link has lost some teeth"</h1>
    <p>"It doesn't describe a puzzle. Perhaps it was cut short when it was copied."</p>
    <button class="primary" on.click={frame.open_shelf()}>"Choose a puzzle"</button>
  </main>
}
