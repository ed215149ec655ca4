// How much of a tail goes in the status line's row of teeth.

// A place is the room for one tooth at its smallest. The control that says how many are hidden
// takes up this many, whatever its number is.
pub const control_places = 5

pub data Split { shown: Size, hidden: Size }

pub fn split(length: Size, places: Size) -> Split {
  // Every tooth is either shown or counted.
  claim result.shown + result.hidden == length

  // None is hidden if they all fit, and otherwise they fill all the places that the control leaves.
  claim (result.hidden == 0) == (length <= places)
  claim if result.hidden > 0 { result.shown == max(places - control_places, 0) }

  shown = if length <= places { length } else { max(places - control_places, 0) }
  Split { shown, hidden: length - shown }
}

// These are the sizes that teeth.css gives a row.
const height_in_rem = 1.5
const smallest_tooth_in_rem = 0.8
const gap_in_pixels = 2.0

// The places in a row of this size, in pixels. Its height tells how large the page's type is.
pub fn places(width: F64, height: F64) -> Size {
  smallest_tooth = height / height_in_rem * smallest_tooth_in_rem
  ((width + gap_in_pixels) / (smallest_tooth + gap_in_pixels)).floor().to_int()
    else panic("a row's size is finite")
}
