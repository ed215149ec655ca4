import ./puzzle { Garment }
import ./testing/chains { chain_of, halves_of, set_of }
import ./words
import ./zipper { Zipper, closes }

const newcomer = Progress {}

fn hint_for(garment: Garment, chain: Str) -> Hint {
  hint(garment.puzzle(), newcomer, chain_of(garment.set, chain))
}

test "a hint goes on from a chain that isn't the known one" {
  expect hint_for(:purse, "b") == :go_on(chain_of(Garment.purse.set, "a"))
}

test "a hint takes back no more than it has to" {
  expect hint_for(:purse, "bAAA") == :go_back(1, true)
  expect hint_for(:purse, "a") == :go_back(0, true)
}

// The search runs out from the middle of this chain, though not from either end.
test "a slip at the end of a long way round costs only that segment" {
  expect closes(chain_of(Garment.cushion.set, "BcBCBcbcACACaaaABAabaAAAcacaCBCbcbCb"))
  expect hint_for(:cushion, "BcBCBcbcACACaaaABAabaAAAcacaCBCbcbCa") == :go_back(35, true)
}

test "a homemade set with no known solution gets no false hope" {
  expect hint(Puzzle.homemade(set_of("r-dd")), newcomer, []) == :impossible
  expect hint(Puzzle.homemade(set_of("rd-rdrd")), newcomer, []) == :undecided
}

// This set is undecided, since a search would have to try 23,125 tails to find a solution.
const far_set = "s-rsrd.d-rr.r-drsr.r-drs"

test "on an undecided set, a hint finds the way on from just before a slip" {
  set_time_limit(120s)
  puzzle = Puzzle.homemade(set_of(far_set))
  expect puzzle.verdict == :undecided and closes(chain_of(far_set, "cacbCAcBaAbCacBCAC"))
  expect hint(puzzle, newcomer, chain_of(far_set, "cacbCAcBaAbCacBCAA")) == :go_back(17, true)
}

test "following hints closes every supplied puzzle, after any start" {
  set_time_limit(120s)
  puzzle = each(Garment.all).puzzle()
  first = each(puzzle.pieces)
  var chain: List<Segment> = [first, puzzle.pieces[0], first]
  for _ in 0..100 {
    match hint(puzzle, newcomer, chain) {
      :go_on(more) => chain.push(more.first() else break)
      :go_back(keep, _) => chain.truncate(keep)
      else => panic("there was no hint")
    }
  }

  expect closes(chain)
}

type Picks = List<u8> where it.size <= 12

// Each pick is one of the pieces that fit, where there are any, since a random chain jams at once.
fn wander(puzzle: Puzzle, picks: Picks) -> List<Segment> {
  var chain = List<Segment>()
  for pick in picks {
    fitting = puzzle.pieces.filter(piece => Zipper(chain).fits(piece))
    choices = if fitting.is_empty() { puzzle.pieces } else { fitting }
    chain.push(choices[pick % choices.size])
  }

  chain
}

test "hints go back at most once, and then each is nearer the end" (
  garment: Garment,
  picks: Picks,
) {
  set_time_limit(120s)
  puzzle = garment.puzzle()
  var chain = wander(puzzle, picks), steps_left = Int.max_value()
  if hint(puzzle, newcomer, chain) is :go_back(keep, _) { chain.truncate(keep) }
  while not closes(chain) {
    :go_on(more) = hint(puzzle, newcomer, chain) else panic("the hint didn't go on")
    expect more.size < steps_left
    steps_left = more.size
    chain.push(more[0])
  }
}

fn told(set: Str, text: Str, end: End) -> Text {
  garment = Garment.all.first_where(it => it.set == set)
  puzzle = garment?.puzzle() else Puzzle.homemade(set_of(set))
  halves = halves_of(set, text)
  words.hint_text(hint_at(puzzle, newcomer, halves, end), halves.half(end).size)
}

const hoodie = Garment.hoodie.set

// In the last set, both "A turned" and B would fill the gap.
test told {
  hoodie, "BABaB bab", :bottom => "C turned closes it."
  hoodie, "BABaB bab", :top    => "C turned closes it."
  hoodie, "BABaBcba", :top     => "B turned closes it."
  hoodie, " ABaBcbab", :bottom => "B closes it."
  hoodie, "BABa bab", :bottom  => "Try B. It can close in 5 more."
  hoodie, "BABa bab", :top     => "Try C turned. It can close in 6 more."
  hoodie, "BABa AAb", :top     => "This chain can never close. There's a way on if you take back 2."
  "r-rr.rr-r", " A", :top      => "A turned closes it."
  "r-rr.rr-r", "A", :top       => "A turned closes it."
  "r-dd", "A", :top            => "No chain of these segments can close."
}

test "following hints at the top builds each supplied solution from its end" {
  garment = each(Garment.all)
  puzzle = garment.puzzle()
  var halves = Halves {}
  while hint_at(puzzle, newcomer, halves, :top) is :go_on([next, ..]) { halves.top.insert(0, next) }

  expect halves.top == chain_of(garment.set, garment.solution)
}
