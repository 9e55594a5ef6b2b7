test "a tail is read in either case, and shown in lower case" {
  expect Tail.read("acGAacAC") is some(tail) and tail.text() == "acgaacac"
}

test "a tail has 1 to 40 bases" {
  size = each(0, 1, 40, 41)
  expect (Tail.read("G".repeat(size)) is not none) == (size == 1 or size == 40)
}

test "nothing but A, C, G and T is taken, and nothing is skipped" {
  expect Tail.read(each("ACNT", "ACRT", "ACGU", "AC GT", "ACGT\n", "5'-ACGT", "AÇGT")) is none
}
