import ./notation
import ./puzzle { Garment }
import ./testing/chains { halves_of, write_halves }

const hoodie = Garment.hoodie.set

test "the top's tail is read from its slider down" {
  expect halves_of(hoodie, " bab").zipper(:top).state()
    == :open(:left, [:diamond, :diamond, :round, :square, :round])
}

test "the top's jam is counted from the top, and still has the left tooth first" {
  zipper = halves_of(hoodie, " Ab").zipper(:top)
  expect zipper.slider == 1 and zipper.state() == :jammed(:diamond, :square)
}

test "the top is seen in reverse order, with each segment turned" {
  expect notation.write_chain(halves_of(hoodie, "C Abab").seen_from(:top)) == "BABa"
}

fn settled(garment: Garment, halves: Str, end: End) -> Text {
  write_halves(halves_of(garment.set, halves).settled(end))
}

test settled {
  :hoodie, "BABaB cbab", :top    => "BABaBcbab "
  :hoodie, "BABaB cbab", :bottom => "BABaBcbab "
  :hoodie, "BABaB bab", :top     => "BABaB bab"
  :purse, "b AB", :top           => "AB "
  :purse, "AB b", :bottom        => "AB "
  :purse, "ba AB", :top          => "baAB "
  :purse, " AB", :top            => "AB "
  :purse, " ", :top              => " "
}
