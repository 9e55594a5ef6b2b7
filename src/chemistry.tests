import ./helpers { Known, bases }

// The expected values were worked out apart from this code, from the published table.
test "melting temperatures" {
  expect melting_temperature(bases("GTAAAACGACGGCCAGT")) == 54.7  // M13 forward
  expect melting_temperature(bases("ATGTCACCACAAACAGAGACTAAAGC")) == 61.7
  expect melting_temperature(bases("AAATTTATATTAAATATTTA")) == 35.4
  expect melting_temperature(bases("GCGCGGCCGCATGCGGCCGCGC")) == 81.6  // a palindrome
}

test "both strands of a duplex melt together" (primer: [Known; 20]) {
  plain: List<Base> = primer.map(base => base)
  expect melting_temperature(plain) == melting_temperature(dna.reverse_complement(plain))
}

expect gc_count(bases("GGCATTA")) == 3

test "runs of base pairs, inside and at a 3' end" {
  expect pairing(bases("AAAA"), bases("CCCC")) == Pairing { anywhere: 0, at_end: 0 }
  expect pairing(bases("AAGCGAA"), bases("AACGCAA")) == Pairing { anywhere: 3, at_end: 0 }
  expect pairing(bases("AAAAGCG"), bases("AACGCAA")) == Pairing { anywhere: 3, at_end: 3 }
  expect pairing(bases("AAGCGAA"), bases("AAAACGC")) == Pairing { anywhere: 3, at_end: 3 }
  expect pairing(bases("CCGAATTC"), bases("CCGAATTC")) == Pairing { anywhere: 6, at_end: 6 }
}

test "the longest primers can pair from end to end" {
  size = each(60, 64, 65, 100)
  expect pairing(bases("A".repeat(size)), bases("T".repeat(size)))
    == Pairing { anywhere: size, at_end: size }
}

// --max-length can't be above 60, and a tail adds up to 40.
type Partner = List<Known> where it.size <= 100

fn check_pairing(one: [Known], other: [Known]) {
  first: List<Base> = one.map(base => base)
  second: List<Base> = other.map(base => base)
  var expected = Pairing { anywhere: 0, at_end: 0 }
  for i in 0..first.size {
    for j in 0..second.size {
      for size in 1..=min(first.size - i, second.size - j) {
        if first[i..i + size] != dna.reverse_complement(second[j..j + size]) { continue }
        expected.anywhere = max(expected.anywhere, size)
        if i + size == first.size or j + size == second.size {
          expected.at_end = max(expected.at_end, size)
        }
      }
    }
  }

  expect pairing(first, second) == expected
}

test "pairing agrees with comparing every two stretches" (one: List<Known>, other: Partner) {
  check_pairing(one, other)
}

test "so it does for a partner that needs the long row" (one: [Known; 30], other: [Known; 100]) {
  check_pairing(one, other[each(0, 35)..])
}
