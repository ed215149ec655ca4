// Plays the page beside the plain model, and reads back all that it says and draws.
import random
import test_tabs { BrowserTab, css, open_tab, wait }
import ./model { Game, Tapes, letters_of, shape_name }
import ./testing/devices { open_muted }
import ./testing/moves { add_chain, piece_name }
import ./testing/reading {
  Mark, chosen_end, hidden_teeth, listed_halves, marked_letters, marks, place, row_of_teeth,
  slider_height,
}

with test_tabs

fn expect_status(tab: BrowserTab, tapes: Tapes, is_at_top: Bool = false) {
  row = tapes.joined()
  behind = if tapes.left.size < tapes.right.size { "left" } else { "right" }
  tail = tapes.needs(behind)
  hidden = hidden_teeth(tab)
  expected: List<Text> = if tapes.is_closed() {
    ["Zipped!", "All {row} pairs of teeth match."]
  } else if tapes.is_jammed() {
    [
      "Jammed at tooth {row + 1}{if is_at_top { " from the top" } else { "" }}",
      "It's {shape_name(tapes.left[row])} against {shape_name(tapes.right[row])}.",
    ]
  } else if tapes.left == "" {
    way = if is_at_top { "top down" } else { "bottom up" }
    ["Pick a segment to begin.", "Teeth are read from the {way}."]
  } else {
    [
      "The {behind} tape needs {tail.size} {if tail.size == 1 { "tooth" } else { "teeth" }}",
      if hidden == 0 { "" } else { "+{hidden} more" },
    ]
  }

  expect tab.texts(css(".reading [role=status] > *")) == expected
  expect tab.is_visible("Unjam") == tapes.is_jammed()
  expect (tab.count(css(".scene > .patch")) == 1) == tapes.is_closed()

  expect row_of_teeth(tab, ".reading") == tail[..tail.size - hidden]
  if tail != "" {
    expect tab.attribute(css(".reading .teeth"), "aria-label")
      == tail.bytes.map(shape_name).join(", ")
  }
}

// The slider of a closed zipper runs on past the last tooth.
fn slider_stop(tapes: Tapes) -> F64 {
  (F64(tapes.joined() * 100) + (if tapes.is_closed() { 145.0 } else { 0.0 })) / 100.0
}

// Lets the slider climb, and watches that it's never above where it has to stop.
fn expect_climb(tab: BrowserTab, tapes: Tapes) {
  stop = slider_stop(tapes)
  for _ in 0..6 {
    expect 0.0 <= slider_height(tab) <= stop
    wait(400ms)
  }

  expect slider_height(tab) == stop
}

fn marks_of(side: Str, first_row: Int, teeth: Str) -> List<Mark> {
  List.filled_by(teeth.size, at => Mark { side, row: first_row + at, shape: teeth[at..at + 1] })
}

// Only the rows in view are drawn, which are at least this many above the slider.
const rows_in_view = 19

fn expect_picture(tab: BrowserTab, tapes: Tapes) {
  row = tapes.joined()
  tail = ["left", "right"].flat_map(side => marks_of(side, row, tapes.needs(side)))
  outlines = marks(tab, ".stage", ".outline")
  expect min(tail.size, rows_in_view) <= outlines.size <= tail.size
  expect outlines == tail[..outlines.size]

  expect tab.count(css(".jam")) == if tapes.is_jammed() { 1 } else { 0 }
  if tapes.is_jammed() { expect place(tab, ".jam").1 == row }

  for (side, teeth) in [("left", tapes.left), ("right", tapes.right)] {
    var drawn = List<Mark>()
    for at in 1..=tab.count(css(".stage > .sewn.{side}")) {
      drawn.append(marks(tab, ".stage > :nth-child({at} of .sewn.{side})", ".tooth"))
    }

    sewn = marks_of(side, 0, teeth)
    expect drawn.all(mark => sewn.has(mark))
    expect sewn.all(mark => drawn.has(mark) or not (row - 4 <= mark.row < row + rows_in_view))
  }
}

test "each step of each supplied solution is told and drawn truly" {
  set_time_limit(480s)
  garment = each(Garment.all)
  tab = open_muted("/?puzzle={garment.name}")
  tab.set_frame_rate(20)
  for count in 1..=garment.solution.size {
    add_chain(tab, garment.solution[count - 1..count])
    tapes = Tapes(garment.set, garment.solution[..count])
    expect_status(tab, tapes)
    expect_climb(tab, tapes)
    expect_picture(tab, tapes)
  }
}

test "a tail that's too long for the view is outlined from the slider up, and told in full" {
  set_time_limit(120s)
  set = each("r-rrrr.rrrr-ds", "rrrr-r.ds-rrrr")
  tab = open_muted("/?set={set}")
  tab.set_frame_rate(20)
  add_chain(tab, "AAAAAAAAAB")
  tapes = Tapes(set, "AAAAAAAAAB")
  expect tapes.needs("left").size + tapes.needs("right").size == 25
  expect_status(tab, tapes)
  expect_climb(tab, tapes)
  expect_picture(tab, tapes)
}

// A segment that's picked at random nearly always jams, so `add_fitting` picks among those that
// don't.
type Step =
  | add
  | add_fitting
  | select
  | turn
  | remove
  | unjam
  | undo
  | redo
  | start_over
  | reload
  | switch_ends
  | mirror
  | join
  | cut

const bottom_steps: List<Step> =
  Step.all[..Int(Step.switch_ends)] + List.filled(5, Step.add_fitting) + [:select, :undo]

const both_end_steps: List<Step> =
  bottom_steps + List.filled(4, Step.switch_ends) + [:mirror, :join, :join, :add, :undo]

const circling_steps: List<Step> =
  both_end_steps + List.filled(25, Step.add_fitting) + List.filled(8, Step.cut)

// Presses a button, which has to be disabled just when it has nothing to do.
fn press(tab: BrowserTab, button: Str, can_act: Bool) -> Bool {
  expect tab.is_enabled(button) == can_act
  if can_act { tab.click(button) }
  can_act
}

fn take_step(tab: BrowserTab, edit game: Game, likely_steps: [Step], edit rng: random.Rng) {
  chain = game.bottom + game.top
  has_half = game.half() != ""
  step = likely_steps[rng.below(likely_steps.size)]
  match step {
    :add | :add_fitting => {
      letters = letters_of(game.set).filter(letter => step == :add or not game.would_jam(letter))
      if letters.is_empty() { return }
      letter = letters[rng.below(letters.size)]
      if press(tab, "Add {piece_name(letter)}", not game.is_closed()) {
        game.change_to(game.with_added(letter))
      }
    }
    :select => if chain != "" {
      at = rng.below(chain.size)
      tab.press_in("Segment {at + 1}: {piece_name(chain[at..at + 1])}", "enter")
      game.go_to(at >= game.bottom.size)
      game.selected = if game.selected == at { none } else { at }
    }
    :turn => if press(tab, "Turn", has_half) { game.turn() }
    :remove => if press(tab, "Remove", has_half) { game.remove() }
    :unjam => if game.tapes().is_jammed() {
      tab.click("Unjam")
      game.unjam()
    }
    :undo => if press(tab, "Undo", not game.earlier.is_empty()) { game.undo() }
    :redo => if press(tab, "Redo", not game.later.is_empty()) { game.redo() }
    :start_over => if press(tab, "Start over", chain != "") { game.edit_to("", "") }
    :reload => {
      tab.reload()
      game = Game { set: game.set, bottom: game.bottom, top: game.top, best: game.best }
    }
    :switch_ends => if press(
      tab,
      if game.is_at_top { "Bottom" } else { "Top" },
      not game.is_closed(),
    ) {
      game.go_to(not game.is_at_top)
    }
    :mirror => if press(tab, "Mirror", has_half and not game.is_closed()) { game.mirror() }
    :join => if game.meeting() is some((first, last)) {
      tab.click("Join")
      game.edit_to(game.bottom[..first], game.top[game.top.size - last..])
    }
    :cut => {
      tab.press("x")
      game.cut()
    }
  }
}

fn expect_picture_name(tab: BrowserTab, game: Game) {
  tapes = game.tapes()
  subject = if game.is_at_top { "The top of the zipper" } else { "The zipper" }
  left = tapes.left.size.with_noun("tooth", "teeth")
  expect tab.name_of(css(".stage"))
    == "{subject}, with {left} on the left and {tapes.right.size} on the right"
}

fn expect_aim(tab: BrowserTab, game: Game) {
  other = if game.is_at_top { "bottom" } else { "top" }
  tapes = game.other_tapes()
  lines = tab.texts(css(".aim strong"))
  (side, lacking) = if tapes.needs("left") == "" { ("left", "right") } else { ("right", "left") }
  teeth = tapes.needs(lacking).bytes.reversed().map(shape_name)
  if tapes.is_jammed() {
    expect lines == ["The {other} is jammed."]
  } else if tapes.left == "" {
    expect lines.all(line => line == "The {other} is empty.")
  } else {
    expect lines
      == ["To meet the {other}: the {side} tape needs {teeth.size.with_noun("tooth", "teeth")}"]
    expect tab.attribute(css(".aim .teeth"), "aria-label") == teeth.join(", ")
  }
}

fn expect_loop(tab: BrowserTab, game: Game) {
  (from, to) = game.offered_loop() else (0, 0)
  offer: List<Text> = if from == to { [] } else { ["A loop of {to - from} segments", "Cut"] }
  expect tab.texts(css(".loop > *")) == offer
  expect marked_letters(tab) == List.filled_by(to - from, at => from + at + 1)
}

// All that's said in words and letters.
fn expect_told(tab: BrowserTab, game: Game) {
  expect listed_halves(tab) == "{game.bottom} {game.top}"
  expect chosen_end(tab) == if game.is_at_top { "Top" } else { "Bottom" }
  expect_status(tab, game.tapes(), is_at_top: game.is_at_top)
  expect_picture_name(tab, game)
  expect_aim(tab, game)
  expect_loop(tab, game)
  expect tab.texts(css(".offer p")).first() == game.meeting().map(
    ((
      first,
      last,
    )) => "Your first {first} {if first == 1 { "meets" } else { "meet" }} your last {last}"
  )
}

fn expect_game(tab: BrowserTab, game: Game) {
  expect_told(tab, game)
  expect tab.texts(css(".misfit"))
    == letters_of(game.set)
      .filter(letter => game.would_jam(letter))
      .map(letter => piece_name(letter))
  expect tab.texts(css(".record"))[0].cut_text("Your best: ").1 == game.best.map(best => "{best}")
  tapes = game.tapes()
  expect_climb(tab, tapes)

  // The view leaves the slider to show a selected segment.
  if game.selected is none { expect_picture(tab, tapes) }
}

// Takes `count` random steps in a new game of the set, and compares the page with the model after
// each.
fn play_beside_model(tab: BrowserTab, set: Str, likely_steps: [Step], count: Int, seed: Int) {
  var rng = random.new(seed)
  tab.set_frame_rate(20)
  tab.click("Dim what would jam")
  var game = Game { set }
  for _ in 0..count {
    take_step(tab, edit game, likely_steps, edit rng)
    expect_game(tab, game)
  }
}

// Chains of the first set often close, and the second has as many segments as a set can.
const homemade_sets: List<Text> = ["r-rd.d-dd", "d-rrrr.drdr-drr.sd-d.r-drdd.rr-rrrs"]

test "random edits to each puzzle leave the page agreeing with the model" {
  set_time_limit(120s)
  sets = Garment.all.map(garment => "{garment.set}") + homemade_sets
  seed = each(0..sets.size)
  set = sets[seed]
  garment = Garment.all.first_where(it => it.set == set)
  tab = open_muted(garment.map(it => "/?puzzle={it.name}") else "/?set={set}")
  play_beside_model(tab, set, bottom_steps, count: 30, seed: seed)
  expect tab.count(css(".aim, .gap")) == 0
}

// Halves of the first three sets often meet.
const sets_for_both_ends: List<Text> = [
  "r-rr.rr-rrr.r-rrr", "r-rd.d-dd", "srd-s.r-rdr", "dd-s.rsr-r.srs-dd",
]

test "random edits at both ends leave the page agreeing with the model" {
  set_time_limit(120s)
  seed = each(0..8)
  set = sets_for_both_ends[seed % sets_for_both_ends.size]
  play_beside_model(open_muted("/?set={set}"), set, both_end_steps, count: 45, seed: seed)
}

// Chains of these sets often go round in a circle.
const sets_with_loops: List<Text> = ["r-rr.d-dd", "r-rr.rr-rrr.r-rrrr"]

test "random edits and cuts at both ends leave the page agreeing with the model" {
  set_time_limit(120s)
  seed = each(0..6)
  set = sets_with_loops[seed % sets_with_loops.size]
  play_beside_model(open_muted("/?set={set}"), set, circling_steps, count: 45, seed: seed)
}

// Each tab has its own history, in which a change that the other makes is one more step.
test "two tabs that take random turns on a puzzle always show, and keep, the same chain" {
  set_time_limit(120s)
  seed = each(0..9)
  var rng = random.new(seed)
  garment = Garment.all[seed % 4]
  (address, set, steps): (Text, Text, List<Step>) = match seed {
    0..=3 => ("/?puzzle={garment.name}", garment.set, bottom_steps)
    4..=6 => ("/?puzzle={garment.name}", garment.set, both_end_steps)
    else => ("/?set={sets_with_loops[0]}", sets_with_loops[0], circling_steps)
  }

  tabs = [open_muted(address), open_tab(address)]
  var games = [Game { set }; 2]
  for _ in 0..40 {
    player = rng.below(2)
    take_step(tabs[player], edit games[player], steps, edit rng)
    played = copy games[player]
    edit other = games[1 - player]
    if (other.bottom, other.top) != (played.bottom, played.top) {
      other.step_to(played.bottom, played.top, played.stepped_at_top)
    }

    for at, tab in tabs { expect_told(tab, games[at]) }
  }
}
