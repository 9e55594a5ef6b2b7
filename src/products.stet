// What else a pair would amplify. This module has the last word on that, and doesn't use the index.
import ./binding
import ./dna { complement }
import ./genome { Genome, Site, Span }
import ./limits { Limits }
import ./pairs
import ./primers { Primer }
import ./sites

// The product runs from the first position of `plus`, onward around the circle, to the last of
// `minus`.
spec fn makes(genome: Genome, plus: Site, minus: Site, product: Span) -> Bool {
  plus.strand == :plus
    and minus.strand == :minus
    and not genome.covers_any(plus.span, minus.span)
    and product.start == plus.span.start
    and 1 <= product.size <= genome.bases.size
    and genome.number(product.start + product.size - 1)
      == genome.number(minus.span.start + minus.span.size - 1)
}

pub spec fn is_either_site(
  genome: Genome,
  forward: Primer,
  reverse: Primer,
  limits: Limits,
  site: Site,
) -> Bool {
  sites.is_site(genome, forward.bases, site, limits.mismatches)
    or sites.is_site(genome, reverse.bases, site, limits.mismatches)
}

spec fn is_at(genome: Genome, own: Span, other: Span) -> Bool {
  other.size == own.size and genome.number(other.start) == genome.number(own.start)
}

// Two sites of the primers make this product within the reach, and it isn't the pair's own.
pub spec fn is_other(
  genome: Genome,
  forward: Primer,
  reverse: Primer,
  limits: Limits,
  product: Span,
) -> Bool {
  product.size <= limits.product_reach()
    and not is_at(genome, pairs.product(forward, reverse), product)
    and any plus: Site, minus: Site {
      is_either_site(genome, forward, reverse, limits, plus)
        and is_either_site(genome, forward, reverse, limits, minus)
        and makes(genome, plus, minus, product)
    }
}

// On one of its strands, `other` has just the letters of `own`, and they're all A, C, G or T.
pub spec fn is_same(genome: Genome, own: Span, other: Span) -> Bool {
  other.size == own.size
    and every i in 0..own.size { base_at(genome, own.start + i) is :a | :c | :g | :t }
    and (every i in 0..own.size {
      base_at(genome, own.start + i) == base_at(genome, other.start + i)
    }
      or every i in 0..own.size {
        base_at(genome, own.start + i)
          == complement(base_at(genome, other.start + other.size - 1 - i))
      })
}

spec fn base_at(genome: Genome, position: Int) -> dna.Base {
  genome.bases[position.floor_mod(genome.bases.size)]
}

// The pair makes no different product.
pub spec fn is_specific(genome: Genome, forward: Primer, reverse: Primer, limits: Limits) -> Bool {
  every product: Span {
    if is_other(genome, forward, reverse, limits, product) {
      is_same(genome, pairs.product(forward, reverse), product)
    }
  }
}

// The product that the two sites make, unless it's beyond the reach or is at `own`.
pub fn between(genome: Genome, plus: Site, minus: Site, own: Span, reach: Int) -> Span? {
  require plus.span.size > 0, minus.span.size > 0
  claim every product: Span {
    (result == product)
      == (makes(genome, plus, minus, product)
        and product.size <= reach
        and not is_at(genome, own, product))
  }

  if plus.strand != :plus or minus.strand != :minus { return none }
  size = genome.wrap(minus.span.end() - 1 - plus.span.start) + 1
  if size > reach or genome.overlaps(plus.span, minus.span) { return none }
  if size == own.size and genome.wrap(plus.span.start) == genome.wrap(own.start) { return none }
  Span { start: plus.span.start, size }
}

// Whether `other` is the same product as `own`. `Laps.may_be_same` is quicker, but promises less.
pub fn has_same_letters(genome: Genome, own: Span, other: Span) -> Bool {
  claim result == is_same(genome, own, other)

  other.size == own.size
    and (reads_as(genome, own, Site { span: other, strand: :plus })
      or reads_as(genome, own, Site { span: other, strand: :minus }))
}

spec fn reads_as_at(genome: Genome, own: Span, other: Site, i: Int) -> Bool {
  base = base_at(genome, own.start + i)
  base is :a | :c | :g | :t
    and base == match other.strand {
      :plus => base_at(genome, other.span.start + i)
      :minus => complement(base_at(genome, other.span.start + other.span.size - 1 - i))
    }
}

fn reads_as(genome: Genome, own: Span, other: Site) -> Bool {
  claim result == every i in 0..own.size { reads_as_at(genome, own, other, i) }

  for i in 0..own.size {
    base = genome.at(own.start + i)
    if not base.is_known() or base != genome.base_in(other, i) { return false }
  }

  true
}

// The file's base that's `offset` on from `start` isn't the one that far on from the site's 5' end.
pub spec fn reads_otherwise(genome: Genome, start: Int, site: Site, offset: Int) -> Bool {
  base_at(genome, start + offset) != match site.strand {
    :plus => base_at(genome, site.span.start + offset)
    :minus => complement(base_at(genome, site.span.start + site.span.size - 1 - offset))
  }
}

// Or it's ambiguous, and the site isn't just the same place.
pub spec fn differs_at(genome: Genome, start: Int, site: Site, offset: Int) -> Bool {
  reads_otherwise(genome, start, site, offset)
    or (not base_at(genome, start + offset).is_known()
      and (site.strand == :minus or genome.number(site.span.start) != genome.number(start)))
}

// Two sites that face each other make a different product, if it has another size than the pair's
// own, or if it differs from that as it's read from each of them.
pub proof fn two_sites_rule_out(
  genome: Genome,
  forward: Primer,
  reverse: Primer,
  limits: Limits,
  plus: Site,
  minus: Site,
  size: Int,
) {
  spec start = forward.site.span.start
  spec own_size = reverse.site.span.start + reverse.site.span.size - start
  spec lap = genome.bases.size

  require pairs.is_within(forward, reverse, own_size)
  require is_either_site(genome, forward, reverse, limits, plus), plus.strand == :plus
  require is_either_site(genome, forward, reverse, limits, minus), minus.strand == :minus
  require (minus.span.start + minus.span.size - plus.span.start - size).floor_mod(lap) == 0
  require max(1, plus.span.size + minus.span.size) <= size <= min(limits.product_reach(), lap)
  require size != own_size or any i in 0..size { differs_at(genome, start, plus, i) }
  require size != own_size or any i in 0..size { differs_at(genome, start, minus, i) }

  claim not is_specific(genome, forward, reverse, limits)

  spec own = pairs.product(forward, reverse)
  spec other = Span { start: plus.span.start, size }
  prove makes(genome, plus, minus, other)
  prove every i in 0..size {
    (plus.span.start + size - 1 - i).floor_mod(lap)
      == (minus.span.start + minus.span.size - 1 - i).floor_mod(lap)
  }

  prove every i in 0..size {
    if is_at(genome, own, other) {
      (start + i).floor_mod(lap) == (plus.span.start + i).floor_mod(lap)
    }
  }

  prove not is_same(genome, own, other)
}

// A pair's other products.
pub data Products { same: List<Span> = [], shortest_different: Span? = none }

// The list has each of the pair's other products once, in order of their first positions.
pub spec fn lists_others(
  listed: [Span],
  genome: Genome,
  forward: Primer,
  reverse: Primer,
  limits: Limits,
) -> Bool {
  every product: Span {
    listed.has(product) == is_other(genome, forward, reverse, limits, product)
  } and every i in 1..listed.size { listed[i - 1].start < listed[i].start }
}

spec fn is_made(
  genome: Genome,
  plus: Site,
  minus: Site,
  own: Span,
  reach: Int,
  product: Span,
) -> Bool {
  makes(genome, plus, minus, product) and product.size <= reach and not is_at(genome, own, product)
}

// Each product of any two of the sites, once.
fn made_by(genome: Genome, all: [Site], own: Span, reach: Int) -> List<Span> {
  claim every product: Span {
    result.has(product) == any plus in all {
      any minus in all { is_made(genome, plus, minus, own, reach, product) }
    }
  }

  claim every j in 0..result.size {
    every i in 0..j { result[i] != result[j] }
  }

  var found = Set<Span>()
  for row, plus in all {
    invariant every product: Span {
      found.has(product) == any one in all[..row] {
        any other in all { is_made(genome, one, other, own, reach, product) }
      }
    }

    spec before = found
    for column, minus in all {
      invariant every product: Span {
        found.has(product)
          == (before.has(product)
            or any other in all[..column] { is_made(genome, plus, other, own, reach, product) })
      }

      if between(genome, plus, minus, own, reach) is some(product) { found.add(product) }
    }
  }

  found.keys()
}

// Tries both primers at every position, and every two of their sites together.
pub fn find_others(genome: Genome, forward: Primer, reverse: Primer, limits: Limits) -> Products {
  claim (result.shortest_different is none) == is_specific(genome, forward, reverse, limits)
  claim if result.shortest_different is none {
    lists_others(result.same, genome, forward, reverse, limits)
  }

  spec intended = pairs.product(forward, reverse)
  claim if result.shortest_different is some(shortest) {
    is_other(genome, forward, reverse, limits, shortest)
      and not is_same(genome, intended, shortest)
      and every product: Span {
        if is_other(genome, forward, reverse, limits, product)
            and not is_same(genome, intended, product) {
          shortest.size <= product.size
        }
      }
  }

  own = pairs.product(forward, reverse)
  all = sites.find_all(genome, forward.bases, limits.mismatches)
    + sites.find_all(genome, reverse.bases, limits.mismatches)
  others = made_by(genome, all, own, limits.product_reach())
  prove every product: Span {
    others.has(product) == is_other(genome, forward, reverse, limits, product)
  }

  same = others.filter(product => has_same_letters(genome, own, product))
  different = others.filter(product => not has_same_letters(genome, own, product))
  Products {
    same: same.sorted_by(product => product.start),
    shortest_different: different.min_by(product => product.size),
  }
}

// Wherever the primers match in full and face each other within the reach, what they amplify is as
// long as the pair's own product. So no rule on sites can hide such a band from a gel.
pub proof fn no_second_band(
  genome: Genome,
  forward: Primer,
  reverse: Primer,
  limits: Limits,
  plus: Site,
  minus: Site,
  band: Span,
) {
  require is_specific(genome, forward, reverse, limits)
  require matches_either(genome, forward, reverse, plus),
    matches_either(genome, forward, reverse, minus)
  require makes(genome, plus, minus, band), band.size <= limits.product_reach()
  claim band.size == pairs.product(forward, reverse).size

  // Both ends are sites, so the band is the pair's own product or a same one.
  full_match_is_a_site(genome, forward, reverse, limits, plus)
  full_match_is_a_site(genome, forward, reverse, limits, minus)
}

spec fn matches_either(genome: Genome, forward: Primer, reverse: Primer, site: Site) -> Bool {
  0 <= site.span.start < genome.bases.size
    and (binding.matches_fully(genome, forward.bases, site)
      or binding.matches_fully(genome, reverse.bases, site))
}

proof fn full_match_is_a_site(
  genome: Genome,
  forward: Primer,
  reverse: Primer,
  limits: Limits,
  site: Site,
) {
  require matches_either(genome, forward, reverse, site)
  claim is_either_site(genome, forward, reverse, limits, site)

  if binding.matches_fully(genome, forward.bases, site) {
    binding.full_match_binds(genome, forward.bases, site, limits.mismatches)
  } else {
    // Then it's the reverse primer that matches.
    binding.full_match_binds(genome, reverse.bases, site, limits.mismatches)
  }
}
