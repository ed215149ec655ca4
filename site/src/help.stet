// The dialog that explains the game.
import icons { Icon }
import widgets/dialog
import widgets/shortcuts
import ./commands
import ./puzzle { Garment }
import ./tray

pub view Help(on.close) {
  example = Garment.purse.puzzle().segments[0]

  <dialog.Dialog class="help" aria-label="How to play" on.close={on.close()}>
    <header>
      <h2>"How to play"</h2>
      <button on.click={on.close()}>"Close"</button>
    </header>
    <ol>
      <li>
        <strong>"Chain segments."</strong>
        " Each has more teeth on one tape than on the other, so one side runs ahead. Use as many copies as you like."
      </li>
      <li>
        <strong>"Turn some end for end."</strong>
        " That's half a turn: the tapes swap sides, and the teeth come in the opposite order."
        <div class="turning">
          <tray.Picture piece={example} rows={3}/>
          <Icon name={icons.refresh_cw}/>
          <tray.Picture piece={example.turned()} rows={3}/>
        </div>
      </li>
      <li>
        <strong>"Follow the tail."</strong>
        " The slider climbs as far as the teeth agree, and stops at the first mismatch. The dotted outlines show what has to come next."
      </li>
      <li>
        <strong>"Close it."</strong>
        " You win when both tapes carry exactly the same teeth, and end together."
      </li>
    </ol>
    <p>"Click a letter in your chain to turn or remove that segment, or drag it somewhere else."</p>
    <p class="muted">
      "This is a cousin of Post's correspondence problem, which no program can solve in general. A chain may be too long for a search to reach, so the workshop sometimes has to say “undecided”."
    </p>
    <section class="wide-only">
      <h3>"Keys"</h3>
      <shortcuts.Sheet commands={commands.with_pieces([example, example.turned()])}/>
    </section>
  </dialog.Dialog>
}
