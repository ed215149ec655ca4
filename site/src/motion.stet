// Moves the slider and the camera, a frame at a time.
import ./camera { Camera, Fit }
import ./geometry { Stretch }
import ./layout
import ./sound
import ./zipper { Zipper }

// On a closed zipper, the slider runs this many rows past the last tooth, so that they all show.
pub const overrun = 1.45

fn fit_for_window() -> Fit {
  if layout.is_compact() { :tight } else { :roomy }
}

// A slider that isn't shown keeps up in silence, so that it's in its place when the player comes.
pub helper motion(zipper: Zipper, selection: Stretch?, is_shown: Bool) {
  live is_closed = zipper.state() is :closed
  live limit = F64(zipper.slider) + (if @is_closed { overrun } else { 0.0 })

  // Where the slider would be if nothing were in its way. A hand can take this past the limit.
  var reach = 0.0
  var is_held = false

  // If a change puts a mismatch under the slider, it's drawn below that at once, and doesn't glide.
  pub live height = @reach.clamp(0.0, @limit)

  var fit = fit_for_window()
  pub var camera = Camera.following(0.0, 0, @fit)

  live usual_framing = if @is_closed {
    Camera.overview(zipper.rows())
  } else {
    Camera.following(@height, zipper.rows(), @fit)
  }

  live framing = if selection is some(rows) {
    @usual_framing.including(rows.from, rows.to)
  } else {
    @usual_framing
  }

  pub fn grab() {
    sound.wake()
    @reach = @height
    @is_held = true
  }

  pub fn pull(rows: F64) {
    if @is_held { @reach += rows }
  }

  pub fn let_go() { @is_held = false }

  // A key can switch ends in the middle of a pull, and the pointer's release is then never heard.
  task drop_when_hidden {
    run while not is_shown

    let_go()
  }

  fn jump() {
    @reach = @limit
    @camera = @framing
  }

  fn advance(seconds: F64) {
    rows_a_second = 5.0 + 2.0 * (@limit - @height)
    @reach = min(@height + rows_a_second * seconds, @limit)
    @camera = @camera.toward(@framing, seconds)
  }

  live teeth_passed = @height.floor().to_int_clamped(0, zipper.slider)

  // The slider may pass many pairs in one frame. Their notes follow in turn, and hurry to catch up.
  task click_past_teeth {
    var played = 0
    loop {
      await until played != @teeth_passed
      played = min(played + 1, @teeth_passed)
      if played > 0 and is_shown { sound.tooth(zipper.left[played - 1]) }
      if played < @teeth_passed { await sleep(150ms / (@teeth_passed - played + 1)) }
    }
  }

  task follow_window {
    loop {
      await Window.wait_for(["resize"])
      @fit = fit_for_window()
    }
  }

  task glide {
    run while not @is_held and (@reach != @limit or @camera != @framing)

    var last_frame = await Window.next_frame()
    loop {
      // A hidden tab gets no frames, so a long gap counts as a short one.
      now = await Window.next_frame()
      seconds = min(now - last_frame, 50.0) / 1000.0
      if Window.matches_media("(prefers-reduced-motion: reduce)") {
        jump()
      } else {
        advance(seconds)
      }

      last_frame = now
    }
  }
}
