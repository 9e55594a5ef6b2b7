import ./fasta

fn runs_in(letters: Str) -> List<Text> {
  ring = fasta.parse(letters)
  find(ring).map(run => ring.coordinates(run))
}

test "a run has at least 10 Ns, and no other code" {
  expect runs_in("ANNNNNNNNNA").is_empty()
  expect runs_in("ANNNNNRNNNNNA").is_empty()
  expect runs_in("R".repeat(20)).is_empty()
  expect runs_in("ANNNNN\nnnnnnA") == ["2-11"]
}

test "a run is counted around the circle, and listed by its first position" {
  ten = "N".repeat(10)
  expect runs_in("{ten}A") == ["1-10"]
  expect runs_in("A{ten}") == ["2-11"]
  expect runs_in("NA{ten}ANNNNNNNNN") == ["3-12", "14-1"]
  expect runs_in("{ten}A{ten}") == ["12-10"]
  expect runs_in("NNNNANNNNN").is_empty()
}

test "in a circle of nothing but N, each is counted once" {
  expect runs_in("N".repeat(each(1..10))).is_empty()
  expect runs_in("N".repeat(10)) == ["1-10"]
}
