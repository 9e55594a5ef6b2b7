// Finds the best pairs that the usable primers can make, in order.
import ./chemistry { Pairing }
import ./limits { Limits }
import ./pairs { Candidates, Pair }
import ./primers { Primer }
import ./screen { Screen }
import ./shortlists

// A primer whose 3' end is nearer than this to a listed one's is the same primer for most purposes,
// and would fail with it.
pub const spacing = 10

// Both of the pair's 3' ends are at least `spacing` bases from those of each listed pair.
pub spec fn is_alternative(pair: Pair, listed: [Pair]) -> Bool {
  every above in listed {
    is_apart(pair.forward, above.forward) and is_apart(pair.reverse, above.reverse)
  }
}

spec fn is_by_penalty(sorted: [Primer]) -> Bool {
  every j in 0..sorted.size {
    every i in 0..j { sorted[i].penalty <= sorted[j].penalty }
  }
}

// Each primer begins with its own side's tail, and the forward ones come first.
spec fn are_two_sides(candidates: Candidates, limits: Limits) -> Bool {
  every primer in candidates.forwards { primer.oligo.starts_with(limits.tail_on(:plus)) }
    and every primer in candidates.reverses { primer.oligo.starts_with(limits.tail_on(:minus)) }
    and every forward in candidates.forwards {
      every reverse in candidates.reverses { forward.site.span.start <= reverse.site.span.start }
    }
}

// The candidates can make this pair within the limits.
spec fn is_candidate(pair: Pair, candidates: Candidates, screen: Screen) -> Bool {
  candidates.forwards.has(pair.forward)
    and candidates.reverses.has(pair.reverse)
    and pairs.is_compatible(pair, screen.genome, screen.limits)
}

// Nor is it ruled out by a different product.
spec fn is_eligible(pair: Pair, candidates: Candidates, screen: Screen) -> Bool {
  is_candidate(pair, candidates, screen) and screen.allows(pair.forward, pair.reverse)
}

// The pair with the lowest penalty. A tie goes to the earlier forward primer, and then the earlier
// reverse one.
fn best_pair(candidates: Candidates, screen: Screen) -> Pair? {
  proved require is_by_penalty(candidates.reverses), are_two_sides(candidates, screen.limits)
  claim if result is some(found) { is_candidate(found, candidates, screen) }
  claim every pair: Pair {
    if is_eligible(pair, candidates, screen) {
      result is some(found) and found.penalty <= pair.penalty
    }
  }

  Candidates { forwards, reverses } = candidates
  limits = screen.limits

  // Every pair has the run between its tails, so none is better than its primers and that.
  unavoidable = Pairing { anywhere: limits.tail_run(:plus, :minus), at_end: 0 }
  partners = shortlists.by_forward(screen, candidates)
  var best: Pair? = none
  var lead: Size = 0
  for row, forward in forwards {
    invariant every pair: Pair {
      if is_eligible(pair, candidates, screen) and forwards[..row].has(pair.forward) {
        best is some(known) and known.penalty <= pair.penalty
      }
    }

    least = forward.penalty + primers.pairing_penalty(unavoidable)
    prove every pair: Pair {
      if is_candidate(pair, candidates, screen) { pair.pairing.anywhere >= unavoidable.anywhere }
    } by {
      chemistry.keeps_run(
        limits.tail_on(:plus),
        limits.tail_on(:minus),
        pair.forward.oligo,
        pair.reverse.oligo,
        unavoidable.anywhere,
      )
    }

    for done, column in partners[row] {
      invariant every pair: Pair {
        if is_eligible(pair, candidates, screen)
            and (forwards[..row].has(pair.forward)
              or (pair.forward == forward
                and any i in 0..done { pair.reverse == reverses[partners[row][i]] })) {
          best is some(known) and known.penalty <= pair.penalty
        }
      }

      reverse = reverses[column]
      if best is some(known) and least + reverse.penalty >= known.penalty { break }
      if pairs.quick_misfit(forward, reverse, limits, screen.genome_part) is not none { continue }
      if best is some(known) and pairs.penalty_of(forward, reverse, unavoidable) >= known.penalty {
        continue
      }

      // Nothing is counted here, so the order of the last two limits only affects the speed. Where
      // a repeat's copies differ, the screen rules out nearly every pair and the pairing few, so
      // screening first saves working out millions of pairings.
      if screen.rules_out(forward, reverse, edit lead) { continue }

      pairing = pairs.allowed_pairing(forward, reverse, limits) else continue
      penalty = pairs.penalty_of(forward, reverse, pairing)
      if best is some(known) and penalty >= known.penalty { continue }
      best = Pair { forward, reverse, pairing, penalty }
    }
  }

  best
}

fn is_apart(one: Primer, other: Primer) -> Bool {
  (one.site.three_prime_end() - other.site.three_prime_end()).abs() >= spacing
}

// Leaves out the primers that the screen would rule out with any partner.
fn hopeful(side: [Primer], screen: Screen) -> List<Primer> {
  claim every primer in result { side.has(primer) }
  claim every forward: Primer, reverse: Primer {
    if pairs.is_within(forward, reverse, screen.genome_part.longest)
        and screen.allows(forward, reverse) {
      result.has(forward) == side.has(forward) and result.has(reverse) == side.has(reverse)
    }
  }

  side.filter(primer => not screen.rules_out_alone(primer))
}

// Up to `count` pairs, each the best whose primers are apart from those above it.
pub fn rank(candidates: Candidates, screen: Screen, count: Int) -> List<Pair> {
  proved require are_two_sides(candidates, screen.limits)
  claim every pair in result { is_candidate(pair, candidates, screen) }

  claim if count >= 0 { result.size <= count }
  claim every pair: Pair {
    if count > 0 and is_eligible(pair, candidates, screen) { not result.is_empty() }
  }

  claim every i in 0..result.size { is_alternative(result[i], result[..i]) }

  // Each pair is the best alternative to those above it, and a short list has no more.
  claim every i in 0..result.size {
    every pair: Pair {
      if is_eligible(pair, candidates, screen) and is_alternative(pair, result[..i]) {
        result[i].penalty <= pair.penalty
      }
    }
  }

  claim if result.size < count {
    every pair: Pair {
      if is_eligible(pair, candidates, screen) { not is_alternative(pair, result) }
    }
  }

  var forwards_left = hopeful(candidates.forwards, screen).sorted_by(primer => primer.penalty)
  var reverses_left = hopeful(candidates.reverses, screen).sorted_by(primer => primer.penalty)
  spec hopeful_forwards = forwards_left
  spec hopeful_reverses = reverses_left
  prove every pair: Pair {
    if is_eligible(pair, candidates, screen) {
      hopeful_forwards.has(pair.forward) and hopeful_reverses.has(pair.reverse)
    }
  }

  var ranked = List<Pair>()
  while ranked.size < count {
    // What's left is just the primers that are apart from every listed one.
    invariant every primer: Primer {
      forwards_left.has(primer)
        == (hopeful_forwards.has(primer)
          and every above in ranked { is_apart(primer, above.forward) })
    }

    invariant every primer: Primer {
      reverses_left.has(primer)
        == (hopeful_reverses.has(primer)
          and every above in ranked { is_apart(primer, above.reverse) })
    }

    invariant every pair in ranked { is_candidate(pair, candidates, screen) }

    invariant is_by_penalty(reverses_left)
    invariant every i in 0..ranked.size { is_alternative(ranked[i], ranked[..i]) }
    invariant every i in 0..ranked.size {
      every pair: Pair {
        if is_eligible(pair, candidates, screen) and is_alternative(pair, ranked[..i]) {
          ranked[i].penalty <= pair.penalty
        }
      }
    }

    left = Candidates { forwards: forwards_left, reverses: reverses_left }
    pair = best_pair(left, screen) else break
    forwards_left.retain(primer => is_apart(primer, pair.forward))
    reverses_left.retain(primer => is_apart(primer, pair.reverse))
    ranked.push(pair)
  }

  ranked
}
