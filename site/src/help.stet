// The dialog that explains the game.
import icons { Icon }
import widgets/dialog
import widgets/shortcuts
import ./commands
import ./puzzle { Garment }
import ./tray

pub view Help(on.close) {
  example = Garment.purse.puzzle().segments[0]

  <dialog.Dialog class="help" aria-label="How to play" on.close={on.close()}>
    <header>
      <h2>"How to play"</h2>
      <button on.click={on.close()}>"Close"</button>
    </header>
    <ol>
      <li>
        <strong>"Chain segments."</strong>
        " Each has more teeth on one tape than on the other, so one side runs ahead. Use as many copies as you like."
      </li>
      <li>
        <strong>"Turn some end for end."</strong>
        " That's half a turn: the tapes swap sides, and the teeth come in the opposite order."
        <div class="turning">
          <tray.Picture piece={example} rows={3}/>
          <Icon name={icons.refresh_cw}/>
          <tray.Picture piece={example.turned()} rows={3}/>
        </div>
      </li>
      <li>
        <strong>"Follow the tail."</strong>
        " The slider climbs as far as the teeth agree, and stops at the first mismatch. The dotted outlines show what has to come next."
      </li>
      <li>
        <strong>"Close it."</strong>
        " You win when both tapes carry exactly the same teeth, and end together."
      </li>
    </ol>
    <p>"Click a letter in your chain to turn or remove that segment, or drag it somewhere else."</p>
    <section>
      <h3>"Working from both ends"</h3>
      <ul>
        <li>
          <strong>"Bottom and Top"</strong>
          " choose your end. The top half grows down from the top stop, where a second slider matches the teeth downward. Your letters show both halves in finished order, with an arrow on those that are turned."
        </li>
        <li>
          <strong>"Meet in the middle."</strong>
          " A second line shows the tail that would meet the other half. Make your own tail match it, and the halves become one chain. A half that closes by itself wins too."
        </li>
        <li>
          <strong>"Join"</strong>
          " appears if you've gone past a meeting. It keeps the segments that meet, and drops the rest."
        </li>
        <li>
          <strong>"Mirror"</strong>
          " replaces the other half with this one, turned end for end."
        </li>
      </ul>
    </section>
    <section>
      <h3>"Going round in a circle"</h3>
      <p>
        "A loop is a run of segments that leaves the unmatched teeth just as they were before it. When your half has one, its letters are hatched and underlined, and "
        <strong>"Cut"</strong>
        " takes them out. You keep your tail, and a closed zipper stays closed, with fewer segments."
      </p>
    </section>
    <p class="muted">
      "This is a cousin of Post's correspondence problem, which no program can solve in general. A chain may be too long for a search to reach, so the workshop sometimes has to say “undecided”."
    </p>
    <section class="wide-only">
      <h3>"Keys"</h3>
      <shortcuts.Sheet commands={commands.with_pieces([example, example.turned()])}/>
    </section>
  </dialog.Dialog>
}
