import ./helpers { circle, minus, plus }
import ./invented { invented_genome }
import ./tail { Tail }

// M13 forward melts at 54.7, has 9 of 17 GC, and can pair 4 bases with itself (GGCC).
const m13 = "GTAAAACGACGGCCAGT"

const exact = Limits {
  min_length: 17,
  max_length: 17,
  min_tm: 54.7,
  max_tm: 54.7,
  min_gc: 52,
  max_gc: 53,
  max_pairing: 4,
  max_end_pairing: 2,
}

fn measured(limits: Limits) -> Primer { measure(circle(m13), plus(0, 17), limits) }

test "a limit includes its own value, and nothing past it" {
  expect dna.spell(measured(exact).bases) == m13
  expect measured(Limits { ..exact, min_tm: 54.8, max_tm: 60 }) fails :tm
  expect measured(Limits { ..exact, min_tm: 50, max_tm: 54.6 }) fails :tm
  expect measured(Limits { ..exact, min_gc: 53 }) fails :gc
  expect measured(Limits { ..exact, max_gc: 52 }) fails :gc
  expect measured(Limits { ..exact, max_pairing: 3 }) fails :self_pairing
  expect measured(Limits { ..exact, max_end_pairing: 1 }) fails :self_pairing
  expect measure(circle("GTAAAACGNCGGCCAGT"), minus(0, 17), exact) fails :ambiguous
}

test "the penalty adds up temperature, GC content and pairing" {
  // That's 5.3 degrees from 60, 2.9 points from 50%, and runs of 4 and 2.
  expect measured(Limits { ..exact, min_tm: 50, max_tm: 70, min_gc: 35, max_gc: 65 }).penalty
    == Penalty.units(530 + 29 + 4 * 20 + 2 * 30)
}

test "a tail can pair with itself or its primer, but leaves the Tm and GC alone" {
  tail = each("GCGGCCGC", "ACTGG")  // a palindrome of 8, and the 3' end's complement
  tailed = Limits { ..exact, forward_tail: Tail.read(tail) }
  expect measured(tailed) fails :self_pairing
  primer = measured(Limits { ..tailed, max_pairing: 8, max_end_pairing: 5 })
  expect dna.spell(primer.bases) == m13 and dna.spell(primer.oligo) == tail + m13
  expect measured(Limits { ..exact, reverse_tail: Tail.read(tail) }) == measured(exact)
}

test "every site that leaves room for a partner is accounted for" {
  limits = Limits { min_length: 20, max_length: 21, max_product: 200 }
  flank = survey(Index(invented_genome()), Span { start: 500, size: 100 }, each(Strand.all), limits)

  // There are 80 bases of room, which hold 61 sites of 20 bases and 60 of 21.
  expect flank.usable.size + flank.flaws.values().sum() == 121
}

test "no primer within a repeat is usable" {
  flank = survey(Index(invented_genome()), Span { start: 1290, size: 10 }, :plus, Limits {
    max_product: 300,
  })

  expect flank.usable.is_empty()
  expect flank.nearest_not_unique is some((primer, other))
    and other.site.span.start == primer.site.span.start + 3000
}
