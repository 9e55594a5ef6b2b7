// Rules out pairs that make a different product, from the sites that the index finds. It only rules
// one out for a product that the sequence confirms, so a site that's missed can't cost a pair.
//
// Every search has a screen, and reads its genome and limits from that. Without --by-product, the
// screen looks up no sites and rules nothing out.
import ./dna { Base }
import ./genome { Genome, Site, Span }
import ./index { Hits, Index }
import ./laps { Laps }
import ./limits { Limits, SizeRange }
import ./pairs { Candidates }
import ./primers { Primer }
import ./products
import ./sites

data Found { plus: List<Site>, minus: List<Site> }

pub type Screen {
  pub readonly genome: Genome,
  pub readonly limits: Limits,
  pub readonly genome_part: SizeRange,
  found: Map<List<Base>, Found>,
  laps: Laps,
}
  claim every primer, its in @found {
    every site in its.plus + its.minus { sites.is_site(@genome, primer, site, @limits.mismatches) }
  }
  claim @laps.are_of(@genome)
  claim @genome_part == @limits.genome_part(@genome)

// The pair makes no different product, or the user hasn't asked about those.
pub spec fn Screen.allows(self, forward: Primer, reverse: Primer) -> Bool {
  not @limits.by_product or products.is_specific(@genome, forward, reverse, @limits)
}

pub fn Screen.new(index: Index, candidates: Candidates, limits: Limits) -> Screen {
  claim if succeeds { result.genome == index.genome and result.limits == limits }

  screened: List<Primer> = if limits.by_product {
    candidates.forwards + candidates.reverses
  } else {
    []
  }

  var found = Map<List<Base>, Found>(), hits = Hits()
  for primer in screened {
    if found.has(primer.bases) { continue }
    found[primer.bases] = Found {
      plus: index.sites_on(:plus, primer.bases, limits.mismatches, edit hits),
      minus: index.sites_on(:minus, primer.bases, limits.mismatches, edit hits),
    }
  }

  genome = index.genome
  Screen { genome, limits, genome_part: limits.genome_part(genome), found, laps: Laps(genome) }
}

pub fn Screen.sites_of(self, primer: Primer) -> List<Site> {
  claim every site in result {
    sites.is_site(@genome, primer.bases, site, @limits.mismatches)
  }

  its = @found.get(primer.bases) else panic("the screen has every candidate")
  its.plus + its.minus
}

// Two of the primer's own sites make a product within the reach that's longer than any pair's own.
// That's a different product, whatever its partner is.
pub fn Screen.rules_out_alone(self, primer: Primer) -> Bool {
  claim every forward: Primer, reverse: Primer {
    if result
        and (primer == forward or primer == reverse)
        and pairs.is_within(forward, reverse, @genome_part.longest) {
      not @allows(forward, reverse)
    }
  }

  if not @limits.by_product or @limits.product_reach() <= @genome_part.longest { return false }
  its = @found.get(primer.bases) else panic("the screen has every candidate")
  its.plus.any(plus => its.minus.any(minus => @makes_too_long(primer, plus, minus)))
}

fn Screen.makes_too_long(self, primer: Primer, plus: Site, minus: Site) -> Bool {
  proved require sites.is_site(@genome, primer.bases, plus, @limits.mismatches)
  proved require sites.is_site(@genome, primer.bases, minus, @limits.mismatches)
  claim every forward: Primer, reverse: Primer {
    if result
        and (primer == forward or primer == reverse)
        and pairs.is_within(forward, reverse, @genome_part.longest) {
      not products.is_specific(@genome, forward, reverse, @limits)
    }
  }

  reach = @limits.product_reach()
  product = products.between(@genome, plus, minus, primer.site.span, reach) else return false
  product.size > @genome_part.longest
}

// Neighboring pairs tend to fail at the same place. So `lead` keeps which of the (+) sites ruled
// out the last one, and that's tried first. It only affects the speed.
pub fn Screen.rules_out(self, forward: Primer, reverse: Primer, edit lead: Size) -> Bool {
  claim if result { not @allows(forward, reverse) }

  if not @limits.by_product { return false }
  one = @found.get(forward.bases) else panic("the screen has every candidate")
  other = @found.get(reverse.bases) else panic("the screen has every candidate")
  own = pairs.product(forward, reverse)
  count = one.plus.size + other.plus.size
  for step in 0..count {
    at = (lead + step) % count
    plus = if at < one.plus.size { one.plus[at] } else { other.plus[at - one.plus.size] }
    if @makes_different(plus, other.minus, own) or @makes_different(plus, one.minus, own) {
      lead = at
      return true
    }
  }

  false
}

fn Screen.makes_different(self, plus: Site, minuses: [Site], own: Span) -> Bool {
  reach = @limits.product_reach()
  minuses.any(
    minus => products.between(@genome, plus, minus, own, reach) is some(product)
      and not @laps.may_be_same(@genome, own, product)
  )
}
