import ./testing/chains { set_of }

test "a set reads back as it was written" (segments: List<Segment>) {
  var set = List<Segment>()
  for segment in segments {
    set.push(Segment { ..segment, label: Label.of(set.size) else break, is_turned: false })
  }

  if not set.is_empty() { expect read_set(write_set(set)) == set }
}

test "a chain reads back as it was written" (picks: List<u8>) {
  set = set_of("srd-s.r-rdr.d-ss")
  chain = picks.map(pick => both_ways(set)[pick % 6])
  expect read_chain(set, write_chain(chain)) == chain
}

test "a text that breaks the rules isn't a set" {
  text = each("", "r", "r-", "-r", "r-d", "r-dx", "r-ddddd", "r-dd.", "r-dd-s", "r-dé", "R-DD")
  expect read_set(text) is none
}

test "a set has up to five segments" {
  expect read_set("r-dd.r-dd.r-dd.r-dd.r-dd") is not none
  expect read_set("r-dd.r-dd.r-dd.r-dd.r-dd.r-dd") is none
}

expect read_chain(set_of("r-dd"), "AB") is none
