import ./helpers { circle, minus, plus }

test "a site is read from 5' to 3', across the file's ends" {
  ring = circle("AACCGTTG")
  expect dna.spell(ring.bases_at(plus(1, 4))) == "ACCG"
  expect dna.spell(ring.bases_at(minus(1, 4))) == "CGGT"
  expect dna.spell(ring.bases_at(plus(6, 5))) == "TGAAC"
  expect dna.spell(ring.bases_at(minus(-2, 5))) == "GTTCA"
  expect ring.coordinates(Span { start: 6, size: 5 }) == "7-3"
  expect ring.coordinates(Span { start: 0, size: 8 }) == "1-8"
}

test "enclosing and overlapping agree with the positions that spans cover" {
  ring = circle("ACGTA")
  one = Span { start: each(-2..5), size: each(1..5) }
  other = Span { start: each(0, 4), size: each(1, 3) }
  covered = List.filled_by(one.size, i => (one.start + i).floor_mod(5))
  wanted = List.filled_by(other.size, i => (other.start + i) % 5)
  expect ring.encloses(one, other) == wanted.all(position => covered.has(position))
  expect ring.overlaps(one, other) == wanted.any(position => covered.has(position))
}
