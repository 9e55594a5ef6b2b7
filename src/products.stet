// What else a pair would amplify. This module has the last word on that, and doesn't use the index.
import ./dna { complement }
import ./genome { Genome, Site, Span }
import ./limits { Limits }
import ./pairs
import ./primers { Primer }
import ./sites

// The product runs from the first position of `plus`, onward around the circle, to the last of
// `minus`.
spec fn makes(genome: Genome, plus: Site, minus: Site, product: Span) -> Bool {
  plus.strand == :plus
    and minus.strand == :minus
    and not genome.covers_any(plus.span, minus.span)
    and product.start == plus.span.start
    and 1 <= product.size <= genome.bases.size
    and genome.number(product.start + product.size - 1)
      == genome.number(minus.span.start + minus.span.size - 1)
}

pub spec fn is_either_site(
  genome: Genome,
  forward: Primer,
  reverse: Primer,
  limits: Limits,
  site: Site,
) -> Bool {
  sites.is_site(genome, forward.bases, site, limits.mismatches)
    or sites.is_site(genome, reverse.bases, site, limits.mismatches)
}

spec fn is_at(genome: Genome, own: Span, other: Span) -> Bool {
  other.size == own.size and genome.number(other.start) == genome.number(own.start)
}

// Two sites of the primers make this product within the reach, and it isn't the pair's own.
pub spec fn is_other(
  genome: Genome,
  forward: Primer,
  reverse: Primer,
  limits: Limits,
  product: Span,
) -> Bool {
  product.size <= limits.product_reach()
    and not is_at(genome, pairs.product(forward, reverse), product)
    and any plus: Site, minus: Site {
      is_either_site(genome, forward, reverse, limits, plus)
        and is_either_site(genome, forward, reverse, limits, minus)
        and makes(genome, plus, minus, product)
    }
}

// On one of its strands, `other` has just the letters of `own`, and they're all A, C, G or T.
pub spec fn is_same(genome: Genome, own: Span, other: Span) -> Bool {
  other.size == own.size
    and every i in 0..own.size { base_at(genome, own.start + i) is :a | :c | :g | :t }
    and (every i in 0..own.size {
      base_at(genome, own.start + i) == base_at(genome, other.start + i)
    }
      or every i in 0..own.size {
        base_at(genome, own.start + i)
          == complement(base_at(genome, other.start + other.size - 1 - i))
      })
}

spec fn base_at(genome: Genome, position: Int) -> dna.Base {
  genome.bases[position.floor_mod(genome.bases.size)]
}

// The pair makes no different product.
pub spec fn is_specific(genome: Genome, forward: Primer, reverse: Primer, limits: Limits) -> Bool {
  every product: Span {
    if is_other(genome, forward, reverse, limits, product) {
      is_same(genome, pairs.product(forward, reverse), product)
    }
  }
}

// The product that the two sites make, unless it's beyond the reach or is at `own`.
pub fn between(genome: Genome, plus: Site, minus: Site, own: Span, reach: Int) -> Span? {
  require plus.span.size > 0, minus.span.size > 0
  claim every product: Span {
    (result == product)
      == (makes(genome, plus, minus, product)
        and product.size <= reach
        and not is_at(genome, own, product))
  }

  if plus.strand != :plus or minus.strand != :minus { return none }
  size = genome.wrap(minus.span.end() - 1 - plus.span.start) + 1
  if size > reach or genome.overlaps(plus.span, minus.span) { return none }
  if size == own.size and genome.wrap(plus.span.start) == genome.wrap(own.start) { return none }
  Span { start: plus.span.start, size }
}

pub fn reads_alike(genome: Genome, own: Span, other: Span) -> Bool {
  claim result == is_same(genome, own, other)

  other.size == own.size
    and (reads_as(genome, own, Site { span: other, strand: :plus })
      or reads_as(genome, own, Site { span: other, strand: :minus }))
}

fn reads_as(genome: Genome, own: Span, other: Site) -> Bool {
  for i in 0..own.size {
    base = genome.at(own.start + i)
    if not base.is_known() or base != genome.base_in(other, i) { return false }
  }

  true
}

// A pair's other products.
pub data Products { same: List<Span> = [], shortest_different: Span? = none }

// The list has each of the pair's other products once, in order of their first positions.
pub spec fn lists_others(
  listed: [Span],
  genome: Genome,
  forward: Primer,
  reverse: Primer,
  limits: Limits,
) -> Bool {
  every product: Span {
    listed.has(product) == is_other(genome, forward, reverse, limits, product)
  } and every i in 1..listed.size { listed[i - 1].start < listed[i].start }
}

// Tries both primers at every position, and every two of their sites together.
pub fn search_circle(genome: Genome, forward: Primer, reverse: Primer, limits: Limits) -> Products {
  claim (result.shortest_different is none) == is_specific(genome, forward, reverse, limits)
  claim if result.shortest_different is none {
    lists_others(result.same, genome, forward, reverse, limits)
  }

  spec intended = pairs.product(forward, reverse)
  claim if result.shortest_different is some(shortest) {
    is_other(genome, forward, reverse, limits, shortest)
      and not is_same(genome, intended, shortest)
      and every product: Span {
        if is_other(genome, forward, reverse, limits, product)
            and not is_same(genome, intended, product) {
          shortest.size <= product.size
        }
      }
  }

  own = pairs.product(forward, reverse)
  all = sites.search_circle(genome, forward.bases, limits.mismatches)
    + sites.search_circle(genome, reverse.bases, limits.mismatches)
  var found = Products {}
  for plus in all {
    for minus in all {
      product = between(genome, plus, minus, own, limits.product_reach()) else continue
      if reads_alike(genome, own, product) {
        found.same.push_unique(product)
      } else if found.shortest_different is not some(shortest) or product.size < shortest.size {
        found.shortest_different = product
      }
    }
  }

  found.same.sort_by(product => product.start)
  found
}
