// Changes the design that's on the workshop's bench, and remembers each one that it replaces.
//
// The design lives in the address, so that a reload or Back finds it as it was. Each function is
// given it as `bench`.
import router
import extra/undo
import ./notation
import ./saved
import ./sketch { Sketch }

// This outlasts the workshop's screen, so that going off to play a set forgets nothing.
var history = undo.History<List<Sketch>>.new()

// The saved design, if a link, Back or another tab has left a different one on the bench. That
// counts as a step, since the next change will be saved over it.
fn displaced(bench: [Sketch]) -> List<Sketch>? {
  design = try notation.read_sketches(saved.settings.design)
  if design == bench { none } else { design }
}

pub fn can_undo(bench: [Sketch]) -> Bool { @history.can_undo() or displaced(bench) is not none }

pub fn can_redo(bench: [Sketch]) -> Bool { @history.can_redo() and displaced(bench) is none }

fn replace_design(bench: [Sketch], step: fn(edit List<Sketch>)) {
  if displaced(bench) is some(design) { @history.record(design) }
  var changed: List<Sketch> = bench
  step(edit changed)
  text = notation.write_sketches(changed)
  saved.set_design(text)
  router.replace("?workshop={text}")
}

pub fn change(bench: [Sketch], make_change: fn(edit List<Sketch>)) {
  replace_design(bench, design => @history.change(edit design, make_change))
}

pub fn undo(bench: [Sketch]) {
  if can_undo(bench) { replace_design(bench, design => @history.undo(edit design)) }
}

pub fn redo(bench: [Sketch]) {
  if can_redo(bench) { replace_design(bench, design => @history.redo(edit design)) }
}
