// Finds the best pairs that the usable primers can make, in order.
import ./chemistry { Pairing }
import ./genome { Genome }
import ./limits { Limits }
import ./pairs { Pair }
import ./primers { Primer }
import ./products
import ./screen { Screen }
import ./shortlists

// A primer whose 3' end is nearer than this to a listed one's is the same primer for most purposes,
// and would fail with it.
pub const spacing = 10

// Both of the pair's 3' ends are at least `spacing` bases from those of each listed pair.
pub spec fn is_alternative(pair: Pair, listed: [Pair]) -> Bool {
  every above in listed {
    is_apart(pair.forward, above.forward) and is_apart(pair.reverse, above.reverse)
  }
}

spec fn is_by_penalty(sorted: [Primer]) -> Bool {
  every j in 0..sorted.size {
    every i in 0..j { sorted[i].penalty <= sorted[j].penalty }
  }
}

// Each primer begins with its own side's tail, and the forward ones come first.
spec fn are_two_sides(forwards: [Primer], reverses: [Primer], limits: Limits) -> Bool {
  every primer in forwards { primer.oligo.starts_with(limits.tail_on(:plus)) }
    and every primer in reverses { primer.oligo.starts_with(limits.tail_on(:minus)) }
    and every forward in forwards {
      every reverse in reverses { forward.site.span.start <= reverse.site.span.start }
    }
}

// The two lists can make this pair within the limits.
spec fn is_candidate(
  pair: Pair,
  forwards: [Primer],
  reverses: [Primer],
  genome: Genome,
  limits: Limits,
) -> Bool {
  forwards.has(pair.forward)
    and reverses.has(pair.reverse)
    and pairs.is_compatible(pair, genome, limits)
}

// Nor does it make a different product, if there's a screen for those.
spec fn is_eligible(
  pair: Pair,
  forwards: [Primer],
  reverses: [Primer],
  genome: Genome,
  limits: Limits,
  screen: Screen?,
) -> Bool {
  is_candidate(pair, forwards, reverses, genome, limits)
    and if screen is some(it) {
      products.is_specific(it.genome, pair.forward, pair.reverse, it.limits)
    }
}

// The pair with the lowest penalty. A tie goes to the earlier forward primer, and then the earlier
// reverse one.
fn best_pair(
  forwards: [Primer],
  reverses: [Primer],
  genome: Genome,
  limits: Limits,
  screen: Screen?,
) -> Pair? {
  proved require is_by_penalty(reverses), are_two_sides(forwards, reverses, limits)
  claim if result is some(found) { is_candidate(found, forwards, reverses, genome, limits) }

  claim every pair: Pair {
    if is_eligible(pair, forwards, reverses, genome, limits, screen) {
      result is some(found) and found.penalty <= pair.penalty
    }
  }

  genome_part = limits.genome_part(genome)

  // Every pair has the run between its tails, so none is better than its primers and that.
  unavoidable = Pairing { anywhere: limits.tail_run(:plus, :minus), at_end: 0 }
  partners = shortlists.by_forward(screen, forwards, reverses, genome_part.longest)
  var best: Pair? = none
  var lead: Size = 0
  for row, forward in forwards {
    invariant every pair: Pair {
      if is_eligible(pair, forwards[..row], reverses, genome, limits, screen) {
        best is some(known) and known.penalty <= pair.penalty
      }
    }

    least = forward.penalty + primers.pairing_penalty(unavoidable)
    prove every pair: Pair {
      if is_candidate(pair, forwards, reverses, genome, limits) {
        pair.pairing.anywhere >= unavoidable.anywhere
      }
    } by {
      chemistry.keeps_run(
        limits.tail_on(:plus),
        limits.tail_on(:minus),
        pair.forward.oligo,
        pair.reverse.oligo,
        unavoidable.anywhere,
      )
    }

    for done, column in partners[row] {
      invariant every pair: Pair {
        if is_eligible(pair, forwards, reverses, genome, limits, screen)
            and (forwards[..row].has(pair.forward)
              or (pair.forward == forward
                and any i in 0..done { pair.reverse == reverses[partners[row][i]] })) {
          best is some(known) and known.penalty <= pair.penalty
        }
      }

      reverse = reverses[column]
      if best is some(known) and least + reverse.penalty >= known.penalty { break }
      if pairs.quick_misfit(forward, reverse, limits, genome_part) is not none { continue }
      if best is some(known) and pairs.penalty_of(forward, reverse, unavoidable) >= known.penalty {
        continue
      }

      // Nothing is counted here, so the order of the last two limits only affects the speed. Where
      // a repeat's copies differ, the screen rules out nearly every pair and the pairing few, so
      // screening first saves working out millions of pairings.
      if screen is some(it) and it.rules_out(forward, reverse, edit lead) { continue }

      pairing = pairs.allowed_pairing(forward, reverse, limits) else continue
      penalty = pairs.penalty_of(forward, reverse, pairing)
      if best is some(known) and penalty >= known.penalty { continue }
      best = Pair { forward, reverse, pairing, penalty }
    }
  }

  best
}

fn is_apart(one: Primer, other: Primer) -> Bool {
  (one.site.three_prime_end() - other.site.three_prime_end()).abs() >= spacing
}

// Leaves out the primers that the screen would rule out with any partner.
fn hopeful(candidates: [Primer], longest_genome_part: Int, screen: Screen?) -> List<Primer> {
  claim every primer in result { candidates.has(primer) }
  claim every forward: Primer, reverse: Primer {
    if pairs.is_within(forward, reverse, longest_genome_part)
        and if screen is some(it) { products.is_specific(it.genome, forward, reverse, it.limits) } {
      result.has(forward) == candidates.has(forward)
        and result.has(reverse) == candidates.has(reverse)
    }
  }

  candidates.filter(
    primer => not (screen is some(it) and it.rules_out_alone(primer, longest_genome_part))
  )
}

// Up to `count` pairs, each the best whose primers are apart from those above it.
pub fn rank(
  forwards: [Primer],
  reverses: [Primer],
  genome: Genome,
  limits: Limits,
  count: Int,
  screen: Screen? = none,
) -> List<Pair> {
  proved require are_two_sides(forwards, reverses, limits)
  claim every pair in result { is_candidate(pair, forwards, reverses, genome, limits) }

  claim if count >= 0 { result.size <= count }
  claim every pair: Pair {
    if count > 0 and is_eligible(pair, forwards, reverses, genome, limits, screen) {
      not result.is_empty()
    }
  }

  claim every i in 0..result.size { is_alternative(result[i], result[..i]) }

  // Each pair is the best alternative to those above it, and a short list has no more.
  claim every i in 0..result.size {
    every pair: Pair {
      if is_eligible(pair, forwards, reverses, genome, limits, screen)
          and is_alternative(pair, result[..i]) {
        result[i].penalty <= pair.penalty
      }
    }
  }

  claim if result.size < count {
    every pair: Pair {
      if is_eligible(pair, forwards, reverses, genome, limits, screen) {
        not is_alternative(pair, result)
      }
    }
  }

  longest_genome_part = limits.genome_part(genome).longest
  var forwards_left =
    hopeful(forwards, longest_genome_part, screen).sorted_by(primer => primer.penalty)
  var reverses_left =
    hopeful(reverses, longest_genome_part, screen).sorted_by(primer => primer.penalty)
  spec hopeful_forwards = forwards_left
  spec hopeful_reverses = reverses_left
  prove every pair: Pair {
    if is_eligible(pair, forwards, reverses, genome, limits, screen) {
      hopeful_forwards.has(pair.forward) and hopeful_reverses.has(pair.reverse)
    }
  }

  var ranked = List<Pair>()
  while ranked.size < count {
    // What's left is just the primers that are apart from every listed one.
    invariant every primer: Primer {
      forwards_left.has(primer)
        == (hopeful_forwards.has(primer)
          and every above in ranked { is_apart(primer, above.forward) })
    }

    invariant every primer: Primer {
      reverses_left.has(primer)
        == (hopeful_reverses.has(primer)
          and every above in ranked { is_apart(primer, above.reverse) })
    }

    invariant every pair in ranked { is_candidate(pair, forwards, reverses, genome, limits) }

    invariant is_by_penalty(reverses_left)
    invariant every i in 0..ranked.size { is_alternative(ranked[i], ranked[..i]) }
    invariant every i in 0..ranked.size {
      every pair: Pair {
        if is_eligible(pair, forwards, reverses, genome, limits, screen)
            and is_alternative(pair, ranked[..i]) {
          ranked[i].penalty <= pair.penalty
        }
      }
    }

    pair = best_pair(forwards_left, reverses_left, genome, limits, screen) else break
    forwards_left.retain(primer => is_apart(primer, pair.forward))
    reverses_left.retain(primer => is_apart(primer, pair.reverse))
    ranked.push(pair)
  }

  ranked
}
