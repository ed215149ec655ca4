// What the page keeps in the browser.
import json { Json }
import storage
import ./halves { End, Halves }
import ./progress { Progress }
import ./puzzle { Puzzle }

live progress_slot = storage.slot("zipper.progress", Progress {})

pub live progress = @progress_slot.value

pub fn record(puzzle: Puzzle, halves: Halves, made_at: End) {
  @progress_slot.change(it => it.record(puzzle, halves, made_at))
}

// `design` is the set that was last on the workshop's bench.
pub data Settings {
  dims_misfits: Bool = false,
  is_muted: Bool = false,
  design: Text = "d-drd.rd-sdd.ss-r",
}

Settings is Json

live settings_slot = storage.slot("zipper.settings", Settings {})

pub live settings = @settings_slot.value

pub fn set_dims_misfits(is_on: Bool) { @settings_slot.change(it => it.dims_misfits = is_on) }

pub fn set_design(design: Str) { @settings_slot.change(it => it.design = design) }

pub fn set_muted(is_muted: Bool) { @settings_slot.change(it => it.is_muted = is_muted) }
