// Matches forward primers with reverse primers, and ranks the pairs.
import ./chemistry { Pairing }
import ./genome { Genome, Span }
import ./limits { Limits, SizeRange }
import ./primers { Penalty, Primer }
import ./products
import ./screen { Screen }
import ./shortlists

// A primer whose 3' end is nearer than this to a listed one's is the same primer for most purposes,
// and would fail with it.
pub const spacing = 10

pub data Pair { forward: Primer, reverse: Primer, pairing: Pairing, penalty: Penalty }

// The genome's part of the band, which leaves out any tails.
pub fn product(forward: Primer, reverse: Primer) -> Span {
  Span { start: forward.site.span.start, size: reverse.site.span.end() - forward.site.span.start }
}

// The size of that, as a claim counts it. It's negative if the primers are the wrong way around.
spec fn genome_part_size(forward: Primer, reverse: Primer) -> Int {
  reverse.site.span.start + reverse.site.span.size - forward.site.span.start
}

// They make a product, and its genome part isn't longer than that.
pub spec fn is_within(forward: Primer, reverse: Primer, longest_genome_part: Int) -> Bool {
  0 <= genome_part_size(forward, reverse) <= min(longest_genome_part, Size.largest())
}

// It's within --max-product, and has at most one lap of the circle between its tails.
spec fn longest_band(genome: Genome, limits: Limits) -> Int {
  min(limits.max_product, genome.bases.size + limits.tails_size())
}

pub spec fn is_compatible(pair: Pair, genome: Genome, limits: Limits) -> Bool {
  band = genome_part_size(pair.forward, pair.reverse) + limits.tails_size()
  limits.min_product <= band <= longest_band(genome, limits)
    and -limits.max_tm_difference <= pair.forward.tm - pair.reverse.tm <= limits.max_tm_difference
    and pair.reverse.oligo.size <= chemistry.row_size
    and pair.pairing == chemistry.pairing(pair.forward.oligo, pair.reverse.oligo)
    and pair.pairing.anywhere <= limits.max_pairing
    and pair.pairing.at_end <= limits.max_end_pairing
    and pair.penalty.units
      == pair.forward.penalty.units
        + pair.reverse.penalty.units
        + 10 * (pair.forward.tm.units - pair.reverse.tm.units).abs()
        + 20 * pair.pairing.anywhere
        + 30 * pair.pairing.at_end
}

// Both of the pair's 3' ends are at least `spacing` bases from those of each listed pair.
pub spec fn is_alternative(pair: Pair, listed: [Pair]) -> Bool {
  every above in listed {
    is_apart(pair.forward, above.forward) and is_apart(pair.reverse, above.reverse)
  }
}

spec fn is_by_penalty(sorted: [Primer]) -> Bool {
  every j in 0..sorted.size {
    every i in 0..j { sorted[i].penalty <= sorted[j].penalty }
  }
}

// Each primer begins with its own side's tail, and the forward ones come first.
spec fn are_two_sides(forwards: [Primer], reverses: [Primer], limits: Limits) -> Bool {
  every primer in forwards { primer.oligo.starts_with(limits.tail_on(:plus)) }
    and every primer in reverses { primer.oligo.starts_with(limits.tail_on(:minus)) }
    and every forward in forwards {
      every reverse in reverses { forward.site.span.start <= reverse.site.span.start }
    }
}

// The two lists can make this pair within the limits.
spec fn is_candidate(
  pair: Pair,
  forwards: [Primer],
  reverses: [Primer],
  genome: Genome,
  limits: Limits,
) -> Bool {
  forwards.has(pair.forward) and reverses.has(pair.reverse) and is_compatible(pair, genome, limits)
}

// Nor does it make a different product, if there's a screen for those.
spec fn is_eligible(
  pair: Pair,
  forwards: [Primer],
  reverses: [Primer],
  genome: Genome,
  limits: Limits,
  screen: Screen?,
) -> Bool {
  is_candidate(pair, forwards, reverses, genome, limits)
    and if screen is some(it) {
      products.is_specific(it.genome, pair.forward, pair.reverse, it.limits)
    }
}

// How many combinations broke each limit, by the first that they broke.
pub data Misfits {
  product: Int = 0,
  tm_difference: Int = 0,
  pairing: Int = 0,
  different_product: Int = 0,
  runner_up: Pair? = none,  // the best of those that make a different product
}

fn has_length(forward: Primer, reverse: Primer, genome_part: SizeRange) -> Bool {
  genome_part.shortest <= product(forward, reverse).size <= genome_part.longest
}

fn penalty_of(forward: Primer, reverse: Primer, pairing: Pairing) -> Penalty {
  forward.penalty
    + reverse.penalty
    + Penalty.units(10 * (forward.tm - reverse.tm).abs().units)
    + primers.pairing_penalty(pairing)
}

// The pair with the lowest penalty. A tie goes to the earlier forward primer, and then the earlier
// reverse one.
fn best_pair(
  forwards: [Primer],
  reverses: [Primer],
  genome: Genome,
  limits: Limits,
  screen: Screen?,
) -> Pair? {
  proved require is_by_penalty(reverses), are_two_sides(forwards, reverses, limits)
  claim if result is some(found) { is_candidate(found, forwards, reverses, genome, limits) }

  claim every pair: Pair {
    if is_eligible(pair, forwards, reverses, genome, limits, screen) {
      result is some(found) and found.penalty <= pair.penalty
    }
  }

  genome_part = limits.genome_part(genome)

  // Every pair has the run between its tails, so none is better than its primers and that.
  unavoidable = Pairing { anywhere: limits.tail_run(:plus, :minus), at_end: 0 }
  partners = shortlists.by_forward(screen, forwards, reverses, genome_part.longest)
  var best: Pair? = none
  var lead: Size = 0
  for row, forward in forwards {
    invariant every pair: Pair {
      if is_eligible(pair, forwards[..row], reverses, genome, limits, screen) {
        best is some(known) and known.penalty <= pair.penalty
      }
    }

    least = forward.penalty + primers.pairing_penalty(unavoidable)
    prove every pair: Pair {
      if is_candidate(pair, forwards, reverses, genome, limits) {
        pair.pairing.anywhere >= unavoidable.anywhere
      }
    } by {
      chemistry.keeps_run(
        limits.tail_on(:plus),
        limits.tail_on(:minus),
        pair.forward.oligo,
        pair.reverse.oligo,
        unavoidable.anywhere,
      )
    }

    for done, column in partners[row] {
      invariant every pair: Pair {
        if is_eligible(pair, forwards, reverses, genome, limits, screen)
            and (forwards[..row].has(pair.forward)
              or (pair.forward == forward
                and any i in 0..done { pair.reverse == reverses[partners[row][i]] })) {
          best is some(known) and known.penalty <= pair.penalty
        }
      }

      reverse = reverses[column]
      if best is some(known) and least + reverse.penalty >= known.penalty { break }
      if not has_length(forward, reverse, genome_part) { continue }

      if (forward.tm - reverse.tm).abs() > limits.max_tm_difference { continue }
      if best is some(known) and penalty_of(forward, reverse, unavoidable) >= known.penalty {
        continue
      }

      // This comes before the pairing, which `count_misfits` would only work out again.
      if screen is some(it) and it.rules_out(forward, reverse, edit lead) { continue }

      pairing = chemistry.pairing(forward.oligo, reverse.oligo)
      if not primers.allows(limits, pairing) { continue }
      penalty = penalty_of(forward, reverse, pairing)
      if best is some(known) and penalty >= known.penalty { continue }
      best = Pair { forward, reverse, pairing, penalty }
    }
  }

  best
}

// Counts every combination, once there's known to be no pair. So one that gets as far as the last
// limit has broken it, and isn't tried against it again.
pub fn count_misfits(
  forwards: [Primer],
  reverses: [Primer],
  genome: Genome,
  limits: Limits,
) -> Misfits {
  genome_part = limits.genome_part(genome)
  sorted_reverses = reverses.sorted_by(primer => primer.penalty)
  var misfits = Misfits {}
  for forward in forwards.sorted_by(primer => primer.penalty) {
    for reverse in sorted_reverses {
      if not has_length(forward, reverse, genome_part) {
        misfits.product += 1
        continue
      }

      if (forward.tm - reverse.tm).abs() > limits.max_tm_difference {
        misfits.tm_difference += 1
        continue
      }

      if not limits.by_product {
        misfits.pairing += 1
        continue
      }

      pairing = chemistry.pairing(forward.oligo, reverse.oligo)
      if not primers.allows(limits, pairing) {
        misfits.pairing += 1
        continue
      }

      misfits.different_product += 1
      penalty = penalty_of(forward, reverse, pairing)
      if misfits.runner_up is not some(known) or penalty < known.penalty {
        misfits.runner_up = Pair { forward, reverse, pairing, penalty }
      }
    }
  }

  misfits
}

fn is_apart(one: Primer, other: Primer) -> Bool {
  (one.site.three_prime_end() - other.site.three_prime_end()).abs() >= spacing
}

// Leaves out the primers that the screen would rule out with any partner.
fn hopeful(candidates: [Primer], longest_genome_part: Int, screen: Screen?) -> List<Primer> {
  claim every primer in result { candidates.has(primer) }
  claim every forward: Primer, reverse: Primer {
    if is_within(forward, reverse, longest_genome_part)
        and if screen is some(it) { products.is_specific(it.genome, forward, reverse, it.limits) } {
      result.has(forward) == candidates.has(forward)
        and result.has(reverse) == candidates.has(reverse)
    }
  }

  candidates.filter(
    primer => not (screen is some(it) and it.rules_out_alone(primer, longest_genome_part))
  )
}

// Up to `count` pairs, each the best whose primers are apart from those above it.
pub fn rank(
  forwards: [Primer],
  reverses: [Primer],
  genome: Genome,
  limits: Limits,
  count: Int,
  screen: Screen? = none,
) -> List<Pair> {
  proved require are_two_sides(forwards, reverses, limits)
  claim every pair in result { is_candidate(pair, forwards, reverses, genome, limits) }

  claim if count >= 0 { result.size <= count }
  claim every pair: Pair {
    if count > 0 and is_eligible(pair, forwards, reverses, genome, limits, screen) {
      not result.is_empty()
    }
  }

  claim every i in 0..result.size { is_alternative(result[i], result[..i]) }

  // Each pair is the best alternative to those above it, and a short list has no more.
  claim every i in 0..result.size {
    every pair: Pair {
      if is_eligible(pair, forwards, reverses, genome, limits, screen)
          and is_alternative(pair, result[..i]) {
        result[i].penalty <= pair.penalty
      }
    }
  }

  claim if result.size < count {
    every pair: Pair {
      if is_eligible(pair, forwards, reverses, genome, limits, screen) {
        not is_alternative(pair, result)
      }
    }
  }

  longest_genome_part = limits.genome_part(genome).longest
  var forwards_left =
    hopeful(forwards, longest_genome_part, screen).sorted_by(primer => primer.penalty)
  var reverses_left =
    hopeful(reverses, longest_genome_part, screen).sorted_by(primer => primer.penalty)
  spec hopeful_forwards = forwards_left
  spec hopeful_reverses = reverses_left
  prove every pair: Pair {
    if is_eligible(pair, forwards, reverses, genome, limits, screen) {
      hopeful_forwards.has(pair.forward) and hopeful_reverses.has(pair.reverse)
    }
  }

  var ranked = List<Pair>()
  while ranked.size < count {
    // What's left is just the primers that are apart from every listed one.
    invariant every primer: Primer {
      forwards_left.has(primer)
        == (hopeful_forwards.has(primer)
          and every above in ranked { is_apart(primer, above.forward) })
    }

    invariant every primer: Primer {
      reverses_left.has(primer)
        == (hopeful_reverses.has(primer)
          and every above in ranked { is_apart(primer, above.reverse) })
    }

    invariant every pair in ranked { is_candidate(pair, forwards, reverses, genome, limits) }

    invariant is_by_penalty(reverses_left)
    invariant every i in 0..ranked.size { is_alternative(ranked[i], ranked[..i]) }
    invariant every i in 0..ranked.size {
      every pair: Pair {
        if is_eligible(pair, forwards, reverses, genome, limits, screen)
            and is_alternative(pair, ranked[..i]) {
          ranked[i].penalty <= pair.penalty
        }
      }
    }

    pair = best_pair(forwards_left, reverses_left, genome, limits, screen) else break
    forwards_left.retain(primer => is_apart(primer, pair.forward))
    reverses_left.retain(primer => is_apart(primer, pair.reverse))
    ranked.push(pair)
  }

  ranked
}
