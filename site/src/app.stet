import ./puzzle { Garment }
import ./segment { Segment }
import ./stage { Stage }
import ./status { Status }
import ./tray { Tray }
import ./zipper { Zipper }

view Page() {
  live current = Garment.purse.puzzle()
  var chain = List<Segment>()
  live zipper = Zipper(@chain)

  <main class="play cloth-purse">
    <div class="scene"><Stage chain={@chain} zipper={@zipper}/></div>
    <div class="panel">
      <h1>{@current.title()}</h1>
      <Status zipper={@zipper}/>
      <Tray
        segments={@current.segments}
        is_disabled={@zipper.state() is :closed}
        on.add={@chain.push(value)}
      />
    </div>
  </main>
}
