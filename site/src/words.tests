import ./testing/chains { chain_of }

const four = chain_of("d-drd.ds-sdr", "AbBa")

test record {
  :closable(four), none => "Shortest known: 4"
  :closable(four), 8    => "Shortest known: 4 · Your best: 8"
  :closable(four), 3    => "Shortest known: 3 · Your best: 3"
  :undecided, none      => "Undecided"
  :undecided, 18        => "Your best: 18"
  :impossible, none     => "This set can never close"
}

test tooth_count {
  0    => "0 teeth"
  1    => "1 tooth"
  2    => "2 teeth"
  1200 => "1200 teeth"
}
