// Rules out pairs that make a different product, from the sites that the index finds. It only rules
// one out for a product that the sequence confirms, so a site that's missed can't cost a pair.
import ./dna { Base }
import ./genome { Genome, Site }
import ./index { Index }
import ./limits { Limits }
import ./pairs
import ./primers { Primer }
import ./products
import ./sites

data Found { plus: List<Site>, minus: List<Site> }

pub type Screen {
  pub readonly genome: Genome,
  pub readonly limits: Limits,
  found: Map<List<Base>, Found>,
}
  claim every primer, its in @found {
    every site in its.plus + its.minus { sites.is_site(@genome, primer, site, @limits.mismatches) }
  }

pub fn Screen.new(index: Index, candidates: [Primer], limits: Limits) -> Screen {
  claim if succeeds { result.genome == index.genome and result.limits == limits }

  var found = Map<List<Base>, Found>()
  for primer in candidates {
    found[primer.bases] = Found {
      plus: index.sites_on(:plus, primer.bases, limits.mismatches),
      minus: index.sites_on(:minus, primer.bases, limits.mismatches),
    }
  }

  Screen { genome: index.genome, limits, found }
}

pub fn Screen.rules_out(self, forward: Primer, reverse: Primer) -> Bool {
  claim if result { not products.is_specific(@genome, forward, reverse, @limits) }

  one = @found.get(forward.bases) else panic("the screen has every candidate")
  other = @found.get(reverse.bases) else panic("the screen has every candidate")
  own = pairs.product(forward, reverse)
  reach = @limits.product_reach()
  for pluses in [one.plus[..], other.plus[..]] {
    for minuses in [one.minus[..], other.minus[..]] {
      for plus in pluses {
        for minus in minuses {
          product = products.between(@genome, plus, minus, own, reach) else continue
          if not products.reads_alike(@genome, own, product) { return true }
        }
      }
    }
  }

  false
}
