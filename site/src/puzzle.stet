// The supplied puzzles, and the ones that people make.
import ./notation
import ./reach { needs_more_than, runs_out }
import ./search
import ./segment { Segment, both_ways, is_set }
import ./tail { is_made_of }
import ./zipper { closes, is_solution }

// Each `solution` is as short as any can be. They're written as notation.stet describes.
pub table Garment | title: Str     | set: Str                  | solution: Str {
  purse           | "Coin purse"   | "srd-s.r-rdr"             | "AB"
  pencils         | "Pencil case"  | "dr-rrs.r-srrr.drd-d"     | "bAc"
  jeans           | "Jeans"        | "d-drd.ds-sdr"            | "AbBa"
  boot            | "Boot"         | "d-ssr.d-drs.sds-s"       | "CbAaBc"
  cushion         | "Cushion"      | "dd-r.rdr-r.d-dsd"        | "BcACcaCb"
  hoodie          | "Hoodie"       | "dd-s.rsr-r.srs-dd"       | "BABaBcbab"
  backpack        | "Backpack"     | "rr-s.rdsr-d.d-dsd.srs-r" | "cABaDcddCaC"
  parka           | "Parka"        | "sds-r.drrd-d.sds-rdrr"   | "BAABaaBACbaab"
  wetsuit         | "Wetsuit"      | "d-rdr.rdrr-rr"           | "bAbAbaBaAbABaBaB"
  bag             | "Sleeping bag" | "s-ssdr.ss-r.dr-rrd"      | "AACBcbCabaABAcBCbcaa"
  tent            | "Tent"         | "sr-drss.r-rdsr.ss-d"     | "BcACcBCcaAcCbCCcBccaACCbCccBcCaACcbCcaCb"
  circus          | "Big top"      | "d-rds.rds-s.dds-rr"      | "bAcAbbAABaaBBbAAbbaBBabABbAaBbaBAbbABBaaBbbAAbaaBBaCaB"
}

pub table advice(garment: Garment) -> Str {
  :purse    => "Chain segments until both tapes carry the same teeth, and end together."
  :pencils  => "A segment can be turned end for end. That swaps its tapes and reverses its teeth."
  :jeans    => "Use as many copies of a segment as you like, either way up."
  :boot     => "When the tail reads the same in both directions, try retracing your chain, turned."
  :cushion  => "Sometimes one side has to run further ahead before the other can catch up."
  :hoodie   => "No mirror trick gives the shortest chain here. Think about how it has to end."
  :backpack => "With four segments, there are more ways to go wrong."
  :parka    => "A tooth that's far up the tail has to be matched in the end, so plan for it."
  :wetsuit  => "Two segments, two shapes, and a long way up."
  :bag      => "Many segments fit for now. Few of them fit for long."
  :tent     => "There's often only one way on. Take care where there are two."
  :circus   => "Three innocent segments. How long could it take?"
}

pub fn Garment.next(self) -> Garment? { Garment.all.get(Int(self) + 1) }

// How many tails to try on a homemade set before calling it undecided.
pub const homemade_budget = 20_000

// `garment` is none for a homemade set.
pub type Puzzle {
  pub readonly garment: Garment?,
  pub readonly segments: List<Segment>,
  pub readonly pieces: List<Segment>,
  pub readonly verdict: search.Verdict,
}
  claim is_set(@segments) and @pieces == both_ways(@segments)
  // Every supplied puzzle has a known solution.
  claim @garment is none or @verdict is :closable(_)
  claim if @verdict is :closable(chain) { is_solution(chain) and is_made_of(@pieces, chain) }
  // A homemade set gets the whole search that README.md promises.
  claim if @verdict is :undecided { runs_out(@pieces, [], 20_000) }
  claim if @garment is none and @verdict is :closable(chain) {
    needs_more_than(@pieces, [], chain.size - 1)
  }
  claim if @verdict is :impossible {
    every chain: List<Segment> {
      if is_made_of(@pieces, chain) { not is_solution(chain) }
    }
  }

// The table's solution is checked by the game's own rule each time that a puzzle is opened.
pub fn Garment.puzzle(self) -> Puzzle {
  claim result.garment == self and notation.read_set(@set) == result.segments
  claim result.verdict is :closable(chain)
    and notation.read_chain(result.segments, @solution) == chain

  segments = notation.read_set(@set) else panic("{@title} has a bad set")
  chain = notation.read_chain(segments, @solution) else panic("{@title} has a bad chain")
  if not closes(chain) { panic("{@title}'s solution doesn't close it") }
  Puzzle { garment: self, segments, pieces: both_ways(segments), verdict: :closable(chain) }
}

pub fn Puzzle.homemade(segments: [Segment]) -> Puzzle {
  require is_set(segments)
  claim result.garment is none and result.segments == segments

  pieces = both_ways(segments)
  Puzzle { garment: none, segments, pieces, verdict: search.search(pieces, [], homemade_budget) }
}

pub fn Puzzle.title(self) -> Str { @garment?.title else "Homemade" }

pub fn Puzzle.solution(self) -> List<Segment>? {
  claim match result {
    some(chain) => @verdict == :closable(chain)
    none => @garment is none and @verdict is not :closable(_)
  }

  if @verdict is :closable(chain) { chain } else { none }
}
