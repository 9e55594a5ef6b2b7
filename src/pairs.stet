// What a pair of primers is, the limits on it, and its penalty. ranking.stet finds the best pairs,
// and misfits.stet counts what went wrong if there are none.
import ./chemistry { Pairing }
import ./genome { Genome, Span }
import ./limits { Limits, SizeRange }
import ./primers { Penalty, Primer }

pub data Pair { forward: Primer, reverse: Primer, pairing: Pairing, penalty: Penalty }

// The primers on each side of a region, any two of which might make a pair.
pub data Candidates { forwards: [Primer], reverses: [Primer] }

// Where the product's genome part lies. Any tails add to its band, but not to this.
pub fn product(forward: Primer, reverse: Primer) -> Span {
  Span { start: forward.site.span.start, size: reverse.site.span.end() - forward.site.span.start }
}

// Its size, as the claims count it. It's negative if the primers are the wrong way around.
spec fn genome_part_size(forward: Primer, reverse: Primer) -> Int {
  reverse.site.span.start + reverse.site.span.size - forward.site.span.start
}

// They make a product, and its genome part isn't longer than that.
pub spec fn is_within(forward: Primer, reverse: Primer, longest_genome_part: Int) -> Bool {
  0 <= genome_part_size(forward, reverse) <= min(longest_genome_part, Size.largest())
}

// It's within --max-product, and has at most one lap of the circle between its tails.
spec fn longest_band(genome: Genome, limits: Limits) -> Int {
  min(limits.max_product, genome.bases.size + limits.tails_size())
}

// The pair's figures are its own, and it meets every limit on a pair but that on other products.
pub spec fn is_compatible(pair: Pair, genome: Genome, limits: Limits) -> Bool {
  band = genome_part_size(pair.forward, pair.reverse) + limits.tails_size()
  limits.min_product <= band <= longest_band(genome, limits)
    and -limits.max_tm_difference <= pair.forward.tm - pair.reverse.tm <= limits.max_tm_difference
    and pair.reverse.oligo.size <= chemistry.row_size
    and pair.pairing == chemistry.pairing(pair.forward.oligo, pair.reverse.oligo)
    and pair.pairing.anywhere <= limits.max_pairing
    and pair.pairing.at_end <= limits.max_end_pairing
    and pair.penalty.units
      == pair.forward.penalty.units
        + pair.reverse.penalty.units
        + 10 * (pair.forward.tm.units - pair.reverse.tm.units).abs()
        + 20 * pair.pairing.anywhere
        + 30 * pair.pairing.at_end
}

// The limits on a pair, in the order that the report counts them.
pub type Misfit = product | tm_difference | pairing | different_product

// The first limit that the two break, of those that take no time to try. `genome_part` comes from
// the limits, and is passed in since this is asked of millions of combinations.
pub fn quick_misfit(
  forward: Primer,
  reverse: Primer,
  limits: Limits,
  genome_part: SizeRange,
) -> Misfit? {
  size = product(forward, reverse).size
  if not (genome_part.shortest <= size <= genome_part.longest) { return :product }
  if (forward.tm - reverse.tm).abs() > limits.max_tm_difference { return :tm_difference }
  none
}

// How the two pair with each other, tails included. It's none if that breaks the limits.
pub fn allowed_pairing(forward: Primer, reverse: Primer, limits: Limits) -> Pairing? {
  pairing = chemistry.pairing(forward.oligo, reverse.oligo)
  if primers.allows(limits, pairing) { pairing } else { none }
}

pub fn penalty_of(forward: Primer, reverse: Primer, pairing: Pairing) -> Penalty {
  forward.penalty
    + reverse.penalty
    + Penalty.units(10 * (forward.tm - reverse.tm).abs().units)
    + primers.pairing_penalty(pairing)
}
