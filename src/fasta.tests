import ./helpers { bases }

test "case, spaces, line endings and a byte-order mark make no difference" {
  expected = Genome { name: "NC_1", bases: bases("ACGTNR") }
  expect parse(">NC_1 Oryza sativa\nACG\nTNR\n") == expected
  expect parse("\n> NC_1\r\nac g\r\n\r\ntnr") == expected
  expect parse(concat([byte_order_mark, ">NC_1\nACGTNR"])) == expected
}

test "a header that ends with a lone CR doesn't swallow the bases after it" {
  expected = Genome { name: "NC_1", bases: bases("AACCGGTT") }
  expect parse(">NC_1\rAACC\nGGTT\n") == expected
  expect parse(">NC_1\rAACC\rGGTT\r") == expected
}

expect parse("ACGT") == Genome { name: "unnamed", bases: bases("ACGT") }
expect parse("") fails :no_bases
expect parse(">empty\n") fails :no_bases
expect parse(">one\nAC\n>two\nGT\n") fails :second_record(3)
expect parse("AC\n>two\nGT\n") fails :second_record(2)
expect parse(">aligned\nAC-GT\n") fails :not_a_base(2, 3)
expect parse("LOCUS       NC_001320") fails :not_a_base(1, 1)

test "what's written is read back" (first: dna.Base, rest: List<dna.Base>) {
  genome = parse(">x\n{dna.spell([first])}\n{dna.spell(rest)}")
  expect dna.spell(genome.bases) == dna.spell([first] + rest)
}

test "any mix of line endings gives the same genome, and the same line for a mistake" {
  ends = List.filled_by(3, _ => each("\n", "\r\n", "\r"))
  file = ">x cat{ends[0]}AC{ends[1]}GT{ends[2]}"
  expect parse(file) == Genome { name: "x", bases: bases("ACGT") }
  expect parse(file + "A-") fails :not_a_base(4, 2)
  expect parse(file + ">y{ends[0]}AC") fails :second_record(4)
}
