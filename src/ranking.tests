import ./genome { Span }
import ./index { Index }
import ./invented { invented_genome }
import ./misfits

fn flanks(limits: Limits, start: Int) -> (List<Primer>, List<Primer>) {
  index = Index(invented_genome())
  region = Span { start, size: 60 }
  (
    primers.survey(index, region, :plus, limits).usable,
    primers.survey(index, region, :minus, limits).usable,
  )
}

fn ranked_within(limits: Limits, candidates: Candidates, count: Int) -> List<Pair> {
  rank(candidates, Screen(Index(invented_genome()), candidates, limits), count)
}

// Scores every combination, sorts them, and goes down the list.
fn model_penalties(
  forwards: [Primer],
  reverses: [Primer],
  limits: Limits,
) -> List<(Int, Int, Int)> {
  var all = List<(Int, Int, Int)>()
  for left in forwards.sorted_by(primer => primer.penalty) {
    for right in reverses.sorted_by(primer => primer.penalty) {
      length = right.site.span.end() - left.site.span.start
      tenths = (left.tm.units - right.tm.units).abs()
      runs = chemistry.pairing(left.bases, right.bases)
      if length < limits.min_product or length > limits.max_product { continue }
      if tenths > limits.max_tm_difference.units { continue }
      if runs.anywhere > limits.max_pairing or runs.at_end > limits.max_end_pairing { continue }
      penalty = left.penalty.units
        + right.penalty.units
        + 10 * tenths
        + 20 * runs.anywhere
        + 30 * runs.at_end
      all.push((penalty, left.site.span.end(), right.site.span.start))
    }
  }

  var listed = List<(Int, Int, Int)>()
  for next in all.sorted_by(entry => entry.0) {
    if listed.all(above => (above.1 - next.1).abs() >= 10 and (above.2 - next.2).abs() >= 10) {
      listed.push(next)
    }
  }

  listed
}

test "the ranking agrees with scoring every combination" {
  limits = each(
    Limits { max_product: 220 },
    Limits { min_product: 200, max_product: 210, max_tm_difference: 0.5 },
    Limits { max_product: 250, max_pairing: 4, max_end_pairing: 2 },
  )
  (forwards, reverses) = flanks(limits, each(500, 2600))
  candidates = Candidates { forwards, reverses }
  ranked = ranked_within(limits, candidates, 100)
  expect ranked.map(
    pair => (pair.penalty.units, pair.forward.site.span.end(), pair.reverse.site.span.start)
  ) == model_penalties(forwards, reverses, limits)
  expect ranked_within(limits, candidates, 1) == ranked[..1]
}

test "if nothing fits, every combination is accounted for" {
  (forwards, reverses) = flanks(Limits { max_product: 220 }, 500)
  candidates = Candidates { forwards, reverses }
  limits = Limits { max_product: 220, max_tm_difference: 1, max_pairing: 0 }
  expect ranked_within(limits, candidates, 5).is_empty()
  counted = misfits.tally(candidates, invented_genome(), limits)
  expect counted.product > 0 and counted.tm_difference > 0 and counted.pairing > 0
  expect counted.product + counted.tm_difference + counted.pairing == forwards.size * reverses.size
}
