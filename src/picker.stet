// The whole job, from a genome and a region to suggestions.
import ./binding { Match }
import ./chemistry
import ./dna { complement }
import ./genome { Genome, Span }
import ./index { Index, WrongIndex }
import ./inverted_repeat { InvertedRepeat }
import ./limits { Limits }
import ./misfits { Misfits }
import ./pairs { Candidates, Pair }
import ./primers { Flank, Primer }
import ./products
import ./ranking
import ./screen { Screen }

// A primer's closest unwanted match. It may be able to bind at another that's less close.
pub data Uniqueness { closest: Match, is_unique: Bool }

pub data Suggestion {
  pair: Pair,
  forward: Uniqueness,
  reverse: Uniqueness,
  same_products: List<Span>,
}

// `misfits` is only counted if there are no suggestions. `different_product` is then the shortest
// that its runner-up makes. No primer is tried if the tails clash.
pub data Outcome {
  repeats: List<InvertedRepeat>,
  forward: Flank = Flank {},
  reverse: Flank = Flank {},
  suggestions: List<Suggestion> = [],
  misfits: Misfits = Misfits {},
  different_product: Span? = none,
}

pub spec fn is_true_of(found: Uniqueness, primer: Primer, genome: Genome, limits: Limits) -> Bool {
  binding.is_closest(genome, primer.bases, primer.site, found.closest)
    and found.is_unique == binding.is_unique(genome, primer.bases, primer.site, limits.mismatches)
}

// The index has passed this primer, but confirming its hits can't show that it left none out. So a
// primer is searched for at every position before it's suggested. That also finds the closest
// match, which is beyond what the index was asked for.
fn uniqueness(genome: Genome, primer: Primer, limits: Limits) -> Uniqueness {
  claim if succeeds {
    is_true_of(result, primer, genome, limits) and (limits.by_product or result.is_unique)
  }

  match binding.judge_uniqueness(genome, primer.bases, primer.site, limits.mismatches) {
    :unique(closest) => Uniqueness { closest, is_unique: true }
    :also_binds(other) if limits.by_product => Uniqueness {
      closest: binding.closest_site(genome, primer.bases, primer.site, other),
      is_unique: false,
    }
    :also_binds(_) => fail WrongIndex {}
  }
}

// With --by-product, the pair makes no different product, and `listed` has all of its same ones.
spec fn has_only(listed: [Span], pair: Pair, genome: Genome, limits: Limits) -> Bool {
  if not limits.by_product { return listed.is_empty() }
  products.is_specific(genome, pair.forward, pair.reverse, limits)
    and products.lists_others(listed, genome, pair.forward, pair.reverse, limits)
}

// The screen has passed this pair, but it too only has the sites that the index found.
fn same_products(genome: Genome, pair: Pair, limits: Limits) -> List<Span> {
  claim if succeeds { has_only(result, pair, genome, limits) }

  if not limits.by_product { return [] }
  found = products.find_others(genome, pair.forward, pair.reverse, limits)
  if found.shortest_different is not none { fail WrongIndex {} }
  found.same
}

pub spec fn is_right(suggestion: Suggestion, genome: Genome, region: Span, limits: Limits) -> Bool {
  forward = suggestion.pair.forward
  reverse = suggestion.pair.reverse
  primers.is_beside(forward.site, region, :plus)
    and primers.is_beside(reverse.site, region, :minus)
    and primers.is_sound(forward, genome, limits)
    and primers.is_sound(reverse, genome, limits)
    and pairs.is_compatible(suggestion.pair, genome, limits)
    and is_true_of(suggestion.forward, forward, genome, limits)
    and is_true_of(suggestion.reverse, reverse, genome, limits)
    and (limits.by_product or (suggestion.forward.is_unique and suggestion.reverse.is_unique))
    and has_only(suggestion.same_products, suggestion.pair, genome, limits)
}

// Any two primers of the genome that would do. It says nothing of how they'd be found.
spec fn is_acceptable(pair: Pair, genome: Genome, region: Span, limits: Limits) -> Bool {
  primers.is_beside(pair.forward.site, region, :plus)
    and primers.is_beside(pair.reverse.site, region, :minus)
    and primers.is_usable(pair.forward, genome, limits)
    and primers.is_usable(pair.reverse, genome, limits)
    and pairs.is_compatible(pair, genome, limits)
    and if limits.by_product {
      products.is_specific(genome, pair.forward, pair.reverse, limits)
    }
}

// The tails are never blamed if there's a pair that would do.
pub proof fn clash_rules_out(pair: Pair, genome: Genome, region: Span, limits: Limits) {
  require limits.has_clashing_tails()
  claim not is_acceptable(pair, genome, region, limits)

  spec (plus, minus) = (limits.tail_on(:plus), limits.tail_on(:minus))
  spec (forward, reverse) = (pair.forward.oligo, pair.reverse.oligo)
  if is_acceptable(pair, genome, region, limits) {
    chemistry.keeps_run(plus, plus, forward, forward, limits.tail_run(:plus, :plus))
    chemistry.keeps_run(minus, minus, reverse, reverse, limits.tail_run(:minus, :minus))
    chemistry.keeps_run(plus, minus, forward, reverse, limits.tail_run(:plus, :minus))
  }
}

pub fn pick(index: Index, region: Span, limits: Limits, count: Int) -> Outcome {
  claim if succeeds {
    every suggestion in result.suggestions { is_right(suggestion, index.genome, region, limits) }
  }

  claim if succeeds {
    any inverted_repeat.find(_) returned found { result.repeats == found }
  }

  claim if succeeds {
    every repeat in result.repeats { repeat.fits(index.genome) }
  }

  claim if succeeds and count >= 0 { result.suggestions.size <= count }

  // It suggests nothing only if no pair meets the limits.
  claim if succeeds and count > 0 {
    every pair: Pair {
      if is_acceptable(pair, index.genome, region, limits) { not result.suggestions.is_empty() }
    }
  }

  // Each suggestion is the best alternative to those above it, and a short list has no more.
  claim if succeeds {
    listed = result.suggestions.map(suggestion => suggestion.pair)
    every i in 0..listed.size {
      ranking.is_alternative(listed[i], listed[..i]) and every pair: Pair {
        if is_acceptable(pair, index.genome, region, limits)
            and ranking.is_alternative(pair, listed[..i]) {
          listed[i].penalty <= pair.penalty
        }
      }
    }
  }

  claim if succeeds and result.suggestions.size < count {
    listed = result.suggestions.map(suggestion => suggestion.pair)
    every pair: Pair {
      if is_acceptable(pair, index.genome, region, limits) {
        not ranking.is_alternative(pair, listed)
      }
    }
  }

  genome = index.genome
  repeats = inverted_repeat.find(index)
  if limits.has_clashing_tails() {
    prove every pair: Pair { not is_acceptable(pair, genome, region, limits) } by {
      clash_rules_out(pair, genome, region, limits)
    }

    return Outcome { repeats }
  }

  forward = primers.survey(index, region, :plus, limits)
  reverse = primers.survey(index, region, :minus, limits)
  candidates = Candidates { forwards: forward.usable, reverses: reverse.usable }
  ranked = ranking.rank(candidates, Screen(index, candidates, limits), count)
  if ranked.is_empty() and count > 0 {
    counted = misfits.tally(candidates, genome, limits)
    different_product = if counted.runner_up is some(pair) {
      products.find_others(genome, pair.forward, pair.reverse, limits).shortest_different
    } else {
      none
    }

    return Outcome { repeats, forward, reverse, misfits: counted, different_product }
  }

  var suggestions = List<Suggestion>()
  for done, pair in ranked {
    invariant suggestions.map(suggestion => suggestion.pair) == ranked[..done]

    suggestions.push(Suggestion {
      pair,
      forward: uniqueness(genome, pair.forward, limits),
      reverse: uniqueness(genome, pair.reverse, limits),
      same_products: same_products(genome, pair, limits),
    })
  }

  Outcome { repeats, forward, reverse, suggestions }
}

// The product is what the two primers would amplify: at most a lap of the circle, which begins with
// the forward primer, ends opposite the reverse one, and has all of the region between them.
pub proof fn amplifies_the_region(
  suggestion: Suggestion,
  genome: Genome,
  region: Span,
  limits: Limits,
) {
  require is_right(suggestion, genome, region, limits)

  spec forward_bases = suggestion.pair.forward.bases
  spec reverse_bases = suggestion.pair.reverse.bases
  spec product = pairs.product(suggestion.pair.forward, suggestion.pair.reverse)
  spec end = product.start + product.size
  spec lap = genome.bases.size
  claim product.size <= lap
  claim product.start + forward_bases.size <= region.start
    and region.start + region.size <= end - reverse_bases.size
  claim every i, base in forward_bases { base == genome.bases[(product.start + i).floor_mod(lap)] }
  claim every i, base in reverse_bases {
    base == complement(genome.bases[(end - 1 - i).floor_mod(lap)])
  }
}

// The limits hold for what's in the tube: each primer with its own tail, and the band that those
// two make with the genome between them.
pub proof fn holds_as_ordered(
  suggestion: Suggestion,
  genome: Genome,
  region: Span,
  limits: Limits,
) {
  require is_right(suggestion, genome, region, limits)

  spec forward = suggestion.pair.forward
  spec reverse = suggestion.pair.reverse
  claim forward.oligo == match limits.forward_tail {
    some(tail) => tail.bases + forward.bases
    none => forward.bases
  }

  claim reverse.oligo == match limits.reverse_tail {
    some(tail) => tail.bases + reverse.bases
    none => reverse.bases
  }

  spec between = reverse.site.span.start - (forward.site.span.start + forward.site.span.size)
  claim limits.min_product
    <= forward.oligo.size + between + reverse.oligo.size
    <= limits.max_product

  spec most = chemistry.Pairing { anywhere: limits.max_pairing, at_end: limits.max_end_pairing }
  claim chemistry.covers_runs(most, forward.oligo, reverse.oligo)
    and chemistry.covers_runs(most, forward.oligo, forward.oligo)
    and chemistry.covers_runs(most, reverse.oligo, reverse.oligo)
}
