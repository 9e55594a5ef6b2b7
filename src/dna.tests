import ./helpers { bases }

expect spell(reverse_complement(bases("AACGTg"))) == "CACGTT"
expect spell(reverse_complement(bases("RYKMSWBDHVN"))) == "NBDHVWSKMRY"
expect from_letter('U') is none and from_letter('-') is none

test "a code matches the bases that IUPAC gives it" {
  (code, options) = each(
    ("M", "AC"),
    ("R", "AG"),
    ("W", "AT"),
    ("S", "CG"),
    ("Y", "CT"),
    ("K", "GT"),
    ("V", "ACG"),
    ("H", "ACT"),
    ("D", "AGT"),
    ("B", "CGT"),
    ("N", "ACGT"),
  )
  expect spell(bases("ACGT").filter(base => may_match(base, bases(code)[0]))) == options
}
