import widgets/tooltips
import ./game { game }
import ./puzzle { Garment }
import ./stage { Stage }
import ./status { Status }
import ./strip { Strip }
import ./tray { Tray }

view Page() {
  live current = Garment.purse.puzzle()
  live playing = game()

  <main class="play cloth-purse">
    <div class="scene">
      <Stage chain={@playing.chain} zipper={@playing.zipper} selected={@playing.selected}/>
    </div>
    <div class="panel">
      <h1>{@current.title()}</h1>
      <Status zipper={@playing.zipper}/>
      <Tray
        segments={@current.segments}
        is_disabled={@playing.is_closed}
        on.add={@playing.add(value)}
      />
      <Strip game={@playing}/>
    </div>
  </main>
  <tooltips.Tooltips/>
}
