import ./segment { both_ways }
import ./testing/chains { chain_of, set_of }

fn search_set(set: Str, budget: Size = 2000) -> Verdict {
  search(both_ways(set_of(set)), [], budget)
}

test "three small segments can need a long chain" {
  :closable(chain) = search_set("d-rds.rds-s.dds-rr") else panic("no chain was found")
  expect chain.size == 54
}

test "a search that runs out is undecided, even just short of a solution" {
  expect search_set("d-rds.rds-s.dds-rr", budget: 100) == :undecided
  expect search_set("srd-s.r-rdr", budget: 0) == :undecided
}

test "a tail that grows for ever is undecided" { expect search_set("rd-rdrd") == :undecided }

test "a set is impossible once every tail has been tried" {
  expect search_set("r-dd") == :impossible
  expect search_set("r-rds") == :impossible
}

test "a search goes on from the chain so far" {
  set = "srd-s.r-rdr"
  pieces = both_ways(set_of(set))
  expect search(pieces, chain_of(set, "A"), 10) == :closable(chain_of(set, "B"))
  expect search(pieces, chain_of(set, "AB"), 10) == :closable([])
  expect search(pieces, chain_of(set, "a"), 10) == :impossible
}

// The model tries every chain of up to `most` segments, as plain text, and gives the shortest
// length.
fn shortest_by_trying_all(set: [(Text, Text)], most: Int) -> Int? {
  backward = set.map(((left, right)) => (reverse_text(right), reverse_text(left)))
  var chains: List<(Text, Text)> = [("", "")]
  for length in 1..=most {
    chains = chains.flat_map(
      chain => (set + backward).map(piece => (chain.0 + piece.0, chain.1 + piece.1))
    )
    if chains.any(((left, right)) => left == right) { return length }
  }

  none
}

fn reverse_text(text: Str) -> Text { text.bytes.reversed().utf8_lossy() }

test "every small set gets the answer that trying all its chains gives" {
  set_time_limit(120s)
  runs = ["r", "d", "rd", "dr", "rr", "rdr", "rrd", "ddr"]
  var sides = List<(Text, Text)>()
  for left in runs {
    for right in runs {
      if left.size < right.size { sides.push((left, right)) }
    }
  }

  for first in sides {
    for second in sides {
      found = match search_set("{first.0}-{first.1}.{second.1}-{second.0}", budget: 400) {
        :closable(chain) if chain.size <= 5 => some(chain.size)
        else => none
      }

      expect found == shortest_by_trying_all([first, (second.1, second.0)], 5)
    }
  }
}

test "a search tries exactly as many tails as its budget" {
  expect search_set("r-rd", budget: 1) == :undecided
  expect search_set("r-rd", budget: 2) is :closable(_)
}

// Each A puts the right tape one tooth further ahead, and each turned one makes up for it.
test "a tail may have 64 teeth, but not 65" {
  pieces = both_ways(set_of("r-rr"))
  expect search(pieces, chain_of("r-rr", "A".repeat(64)), 100)
    == :closable(chain_of("r-rr", "a".repeat(64)))
  expect search(pieces, chain_of("r-rr", "A".repeat(65)), 100) == :undecided
}
