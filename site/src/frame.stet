// The bar along the top of every screen, and the dialogs that it opens.
import icons { Icon }
import widgets/toasts
import widgets/tooltips
import ./help { Help }
import ./puzzle { Garment }
import ./saved
import ./screen
import ./shelf { Shelf }

type Popup = shelf | help

var popup: Popup? = none

pub fn open_shelf() { @popup = :shelf }
pub fn open_help() { @popup = :help }

// Each screen draws its own frame, so that it can hear the keys wherever the focus is.
pub view Frame(current: Garment? = none, children: view(), ...div) {
  is_muted = saved.settings.is_muted

  <div class="frame" ...>
    <header class="bar">
      <span class="name">"The Uneven Zipper"</span>
      <button class="ghost" on.click={open_shelf()}>
        <Icon name={icons.layout_grid}/><span class="label">"Puzzles"</span>
      </button>
      <a class="button ghost" href="?workshop={screen.design_to_open(saved.settings.design)}">
        <Icon name={icons.pencil_ruler}/><span class="label">"Workshop"</span>
      </a>
      <button class="ghost" on.click={open_help()}>
        <Icon name={icons.book_open}/><span class="label">"How to play"</span>
      </button>
      <button
        class="ghost icon"
        aria-label={if is_muted { "Turn the sound on" } else { "Turn the sound off" }}
        on.click={saved.set_muted(not is_muted)}
      >
        <Icon name={if is_muted { icons.volume_x } else { icons.volume_2 }}/>
      </button>
    </header>
    children()
    match @popup {
      some(:shelf) => <Shelf current={current} on.close={@popup = none}/>
      some(:help) => <Help on.close={@popup = none}/>
      none => {}
    }
    <tooltips.Tooltips/>
    <toasts.ToastList/>
  </div>
}
