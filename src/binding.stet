// Where else a primer could bind. This module has the last word on that, and doesn't use the index.
import ./dna { Base, complement, may_match }
import ./genome { Genome, Site, Span, Strand }

// A primer can be extended wherever this many bases at its 3' end match, even if its 5' end hangs
// loose, as it does when only its first few bases are outside a repeat.
pub const anchor_size = 12

// A site may be a base shorter or longer than a primer. Then one base of the longer of the two is
// skipped, and this is its offset from the 5' end. The other bases are paired off in order.
pub type Gap = Size

pub spec fn lines_up(primer: [Base], site: Site, gap: Gap?) -> Bool {
  size = site.span.size
  match gap {
    none => size == primer.size
    some(skipped) =>
      (size == primer.size - 1 or size == primer.size + 1) and skipped < max(size, primer.size)
  }
}

// Which of `size` bases is in the pair with that number, when they lie against `other_size` bases.
pub spec fn paired_offset(size: Int, other_size: Int, gap: Gap?, pair: Int) -> Int {
  if size > other_size and gap is some(skipped) and pair >= skipped { pair + 1 } else { pair }
}

// Whether the two bases of a pair match. Pairs are numbered from the 5' end.
pub spec fn matches_at(genome: Genome, primer: [Base], site: Site, gap: Gap?, pair: Int) -> Bool {
  (start, size) = (site.span.start, site.span.size)
  in_primer = paired_offset(primer.size, size, gap, pair)
  in_site = paired_offset(size, primer.size, gap, pair)
  if not (0 <= in_primer < primer.size) { return false }
  may_match(primer[in_primer], match site.strand {
    :plus => genome.bases[(start + in_site).floor_mod(genome.bases.size)]
    :minus => complement(genome.bases[(start + size - 1 - in_site).floor_mod(genome.bases.size)])
  })
}

// The mismatches among the first `count` pairs.
spec fn mismatches_in(genome: Genome, primer: [Base], site: Site, gap: Gap?, count: Int) -> Int {
  claim result >= 0

  if count <= 0 { return 0 }
  mismatches_in(genome, primer, site, gap, count - 1)
    + if matches_at(genome, primer, site, gap, count - 1) { 0 } else { 1 }
}

pub spec fn mismatches_at(genome: Genome, primer: [Base], site: Site, gap: Gap?) -> Int {
  mismatches_in(genome, primer, site, gap, min(primer.size, site.span.size))
}

spec fn is_anchored_at(genome: Genome, primer: [Base], site: Site) -> Bool {
  every pair in max(0, primer.size - anchor_size)..primer.size {
    matches_at(genome, primer, site, none, pair)
  }
}

// A primer laid against a site. `mismatches` leaves out the gap.
pub data Match { site: Site, gap: Gap? = none, mismatches: Size, is_anchored: Bool }

// `other` is a true account of one way to lay the primer against its site.
pub spec fn is_true(genome: Genome, primer: [Base], other: Match) -> Bool {
  lines_up(primer, other.site, other.gap)
    and other.mismatches == mismatches_at(genome, primer, other.site, other.gap)
    and other.is_anchored == (other.gap is none and is_anchored_at(genome, primer, other.site))
}

// With a gap, a primer would nearly match just beside itself, so that doesn't count as elsewhere.
pub spec fn is_elsewhere(genome: Genome, own: Site, other: Match) -> Bool {
  span = other.site.span
  0 <= span.start < genome.bases.size
    and (other.site.strand != own.strand or match other.gap {
      none => span.start != own.span.start.floor_mod(genome.bases.size)
      some(_) => not genome.covers_any(own.span, span)
    })
}

pub spec fn is_unwanted(genome: Genome, primer: [Base], own: Site, other: Match) -> Bool {
  is_true(genome, primer, other) and is_elsewhere(genome, own, other)
}

// A gap counts as one mismatch.
spec fn distance_of(other: Match) -> Int {
  other.mismatches + if other.gap is none { 0 } else { 1 }
}

pub spec fn binds(other: Match, tolerance: Int) -> Bool {
  distance_of(other) <= tolerance or other.is_anchored
}

// A tie goes to the match with no gap.
spec fn is_closer(one: Match, other: Match) -> Bool {
  distance_of(one) < distance_of(other)
    or (distance_of(one) == distance_of(other) and one.gap is none and other.gap is not none)
}

// On either strand, with or without a gap, the primer can only bind at its own site.
pub spec fn is_clear(genome: Genome, primer: [Base], own: Site, tolerance: Int) -> Bool {
  every other: Match {
    if is_unwanted(genome, primer, own, other) { not binds(other, tolerance) }
  }
}

pub spec fn is_unique(
  genome: Genome,
  primer: [Base],
  own: Site,
  tolerance: Int,
  closest: Match,
) -> Bool {
  is_unwanted(genome, primer, own, closest)
    and is_clear(genome, primer, own, tolerance)
    and every other: Match {
      if is_unwanted(genome, primer, own, other) { not is_closer(other, closest) }
    }
}

// The primer can bind at `worst`, and at no other place that's a closer match.
pub spec fn is_worst_site(
  genome: Genome,
  primer: [Base],
  own: Site,
  tolerance: Int,
  worst: Match,
) -> Bool {
  is_unwanted(genome, primer, own, worst) and binds(worst, tolerance) and every other: Match {
    if is_unwanted(genome, primer, own, other) and binds(other, tolerance) {
      not is_closer(other, worst)
    }
  }
}

pub fn Match.could_bind(self, tolerance: Int) -> Bool { @mismatches <= tolerance or @is_anchored }

pub fn compare(genome: Genome, primer: [Base], strand: Strand, start: Int) -> Match {
  claim result.site.strand == strand and result.site.span.start == start and result.gap is none
  claim is_true(genome, primer, result)

  site = Site { span: Span { start, size: primer.size }, strand }
  var mismatches: Size = 0, matching_from = 0
  for offset, base in primer {
    if not may_match(base, genome.base_in(site, offset)) {
      mismatches += 1
      matching_from = offset + 1
    }
  }

  Match { site, mismatches, is_anchored: matching_from <= max(0, primer.size - anchor_size) }
}

pub type Verdict = unique(closest: Match) | also_binds(Match)

// Tries the primer at every position of both strands.
pub fn search_circle(genome: Genome, primer: [Base], own: Site, tolerance: Int) -> Verdict {
  claim if result is :unique(closest) { is_unique(genome, primer, own, tolerance, closest) }
  claim if result is :also_binds(other) {
    is_unwanted(genome, primer, own, other) and binds(other, tolerance)
  }

  own_start = genome.wrap(own.span.start)
  var closest = compare(genome, primer, own.strand.other(), own_start)
  for start in 0..genome.size() {
    invariant is_unwanted(genome, primer, own, closest)

    for strand in Strand.all {
      if strand == own.strand and start == own_start { continue }
      here = compare(genome, primer, strand, start)
      if here.could_bind(tolerance) { return :also_binds(here) }
      if here.mismatches < closest.mismatches { closest = here }
    }
  }

  :unique(closest)
}

// Of all the places where a primer binds by mistake, one with the fewest mismatches. `known` is any
// one of them.
pub fn worst_site(
  genome: Genome,
  primer: [Base],
  own: Site,
  tolerance: Int,
  known: Match,
) -> Match {
  proved require is_unwanted(genome, primer, own, known), binds(known, tolerance)
  claim is_worst_site(genome, primer, own, tolerance, result)

  own_start = genome.wrap(own.span.start)
  var worst = known
  for start in 0..genome.size() {
    for strand in Strand.all {
      if strand == own.strand and start == own_start { continue }
      here = compare(genome, primer, strand, start)
      if here.could_bind(tolerance) and here.mismatches < worst.mismatches { worst = here }
    }
  }

  worst
}
