// Counts the limits that rule out each combination of primers, once there's known to be no pair.
import ./genome { Genome }
import ./limits { Limits }
import ./pairs { Candidates, Misfit, Pair }

// How many combinations broke each limit, by the first that they broke.
pub data Misfits {
  product: Int = 0,
  tm_difference: Int = 0,
  pairing: Int = 0,
  different_product: Int = 0,
  runner_up: Pair? = none,  // the best of those that make a different product
}

fn Misfits.add(edit self, misfit: Misfit) {
  match misfit {
    :product => @product += 1
    :tm_difference => @tm_difference += 1
    :pairing => @pairing += 1
    :different_product => @different_product += 1
  }
}

// There's no pair, so a combination that gets as far as the last limit has broken it, and isn't
// tried against it. That's the different product with --by-product, and otherwise the pairing.
pub fn tally(candidates: Candidates, genome: Genome, limits: Limits) -> Misfits {
  genome_part = limits.genome_part(genome)
  sorted_reverses = candidates.reverses.sorted_by(primer => primer.penalty)
  var misfits = Misfits {}
  for forward in candidates.forwards.sorted_by(primer => primer.penalty) {
    for reverse in sorted_reverses {
      if pairs.quick_misfit(forward, reverse, limits, genome_part) is some(misfit) {
        misfits.add(misfit)
      } else if limits.by_product
          and pairs.allowed_pairing(forward, reverse, limits) is some(pairing) {
        misfits.add(:different_product)
        penalty = pairs.penalty_of(forward, reverse, pairing)
        if misfits.runner_up is not some(known) or penalty < known.penalty {
          misfits.runner_up = Pair { forward, reverse, pairing, penalty }
        }
      } else {
        misfits.add(:pairing)
      }
    }
  }

  misfits
}
