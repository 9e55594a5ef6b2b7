// Where else a primer could bind. This module has the last word on that, and doesn't use the index.
import ./dna { Base, complement, may_match }
import ./genome { Genome, Site, Span, Strand }

// A primer can be extended wherever this many bases at its 3' end match, even if its 5' end hangs
// loose, as it does when only its first few bases are outside a repeat.
pub const anchor_size = 12

// Whether the primer's base at `offset` matches, when the primer lies at `start` on `strand`.
pub spec fn matches_at(
  genome: Genome,
  primer: [Base],
  strand: Strand,
  start: Int,
  offset: Int,
) -> Bool {
  if not (0 <= offset < primer.size) { return false }
  may_match(primer[offset], match strand {
    :plus => genome.bases[(start + offset).floor_mod(genome.bases.size)]
    :minus =>
      complement(genome.bases[(start + primer.size - 1 - offset).floor_mod(genome.bases.size)])
  })
}

// The mismatches among the primer's first `count` bases.
pub spec fn mismatches_in(
  genome: Genome,
  primer: [Base],
  strand: Strand,
  start: Int,
  count: Int,
) -> Int {
  if count <= 0 { return 0 }
  mismatches_in(genome, primer, strand, start, count - 1)
    + if matches_at(genome, primer, strand, start, count - 1) { 0 } else { 1 }
}

pub spec fn binds_at(
  genome: Genome,
  primer: [Base],
  strand: Strand,
  start: Int,
  tolerance: Int,
) -> Bool {
  mismatches_in(genome, primer, strand, start, primer.size) <= tolerance
    or every offset in max(0, primer.size - anchor_size)..primer.size {
      matches_at(genome, primer, strand, start, offset)
    }
}

// A primer laid against the site of its own size that begins at `start`.
pub data Match { strand: Strand, start: Int, mismatches: Size, is_anchored: Bool }

pub fn Match.site(self, size: Size) -> Site {
  Site { span: Span { start: @start, size }, strand: @strand }
}

pub fn Match.could_bind(self, tolerance: Int) -> Bool { @mismatches <= tolerance or @is_anchored }

pub fn compare(genome: Genome, primer: [Base], strand: Strand, start: Int) -> Match {
  claim result.strand == strand and result.start == start
  claim result.mismatches == mismatches_in(genome, primer, strand, start, primer.size)
  claim result.is_anchored == every offset in max(0, primer.size - anchor_size)..primer.size {
    matches_at(genome, primer, strand, start, offset)
  }

  site = Site { span: Span { start, size: primer.size }, strand }
  var mismatches: Size = 0, matching_from = 0
  for offset, base in primer {
    if not may_match(base, genome.base_in(site, offset)) {
      mismatches += 1
      matching_from = offset + 1
    }
  }

  Match {
    strand,
    start,
    mismatches,
    is_anchored: matching_from <= max(0, primer.size - anchor_size),
  }
}

pub spec fn is_elsewhere(genome: Genome, own: Site, strand: Strand, start: Int) -> Bool {
  0 <= start < genome.bases.size
    and (strand != own.strand or start != own.span.start.floor_mod(genome.bases.size))
}

// `other` is a true account of a place that isn't the primer's own.
pub spec fn is_unwanted(genome: Genome, primer: [Base], own: Site, other: Match) -> Bool {
  is_elsewhere(genome, own, other.strand, other.start)
    and other.mismatches == mismatches_in(genome, primer, other.strand, other.start, primer.size)
}

// Before `end`, on either strand, the primer can only bind at its own site, and every other place
// has at least `fewest` mismatches.
pub spec fn is_clear(
  genome: Genome,
  primer: [Base],
  own: Site,
  tolerance: Int,
  fewest: Int,
  end: Int,
) -> Bool {
  every strand: Strand, start: Int {
    if start < end and is_elsewhere(genome, own, strand, start) {
      not binds_at(genome, primer, strand, start, tolerance)
        and fewest <= mismatches_in(genome, primer, strand, start, primer.size)
    }
  }
}

pub spec fn is_unique(
  genome: Genome,
  primer: [Base],
  own: Site,
  tolerance: Int,
  closest: Match,
) -> Bool {
  is_unwanted(genome, primer, own, closest)
    and is_clear(genome, primer, own, tolerance, closest.mismatches, genome.bases.size)
}

// Before `end`, on either strand, every other place where the primer can bind has at least `fewest`
// mismatches.
spec fn binds_no_closer(
  genome: Genome,
  primer: [Base],
  own: Site,
  tolerance: Int,
  fewest: Int,
  end: Int,
) -> Bool {
  every strand: Strand, start: Int {
    if start < end
        and is_elsewhere(genome, own, strand, start)
        and binds_at(genome, primer, strand, start, tolerance) {
      fewest <= mismatches_in(genome, primer, strand, start, primer.size)
    }
  }
}

// The primer can bind at `other`, and at no other place with fewer mismatches.
pub spec fn is_worst_site(
  genome: Genome,
  primer: [Base],
  own: Site,
  tolerance: Int,
  other: Match,
) -> Bool {
  is_unwanted(genome, primer, own, other)
    and binds_at(genome, primer, other.strand, other.start, tolerance)
    and binds_no_closer(genome, primer, own, tolerance, other.mismatches, genome.bases.size)
}

pub type Verdict = unique(closest: Match) | also_binds(Match)

// Tries the primer at every position of both strands.
pub fn search_circle(genome: Genome, primer: [Base], own: Site, tolerance: Int) -> Verdict {
  claim if result is :unique(closest) { is_unique(genome, primer, own, tolerance, closest) }
  claim if result is :also_binds(other) {
    is_unwanted(genome, primer, own, other)
      and binds_at(genome, primer, other.strand, other.start, tolerance)
  }

  own_start = genome.wrap(own.span.start)
  var closest = compare(genome, primer, own.strand.other(), own_start)
  for start in 0..genome.size() {
    invariant is_unwanted(genome, primer, own, closest)

    // Every earlier position has been searched, on both strands.
    invariant is_clear(genome, primer, own, tolerance, closest.mismatches, start)

    for done, strand in Strand.all {
      invariant is_clear(genome, primer, own, tolerance, closest.mismatches, start)
      invariant every searched in Strand.all[..done] {
        if is_elsewhere(genome, own, searched, start) {
          not binds_at(genome, primer, searched, start, tolerance)
            and closest.mismatches <= mismatches_in(genome, primer, searched, start, primer.size)
        }
      }

      if strand == own.strand and start == own_start { continue }
      here = compare(genome, primer, strand, start)
      if here.could_bind(tolerance) { return :also_binds(here) }
      if here.mismatches < closest.mismatches { closest = here }
    }
  }

  :unique(closest)
}

// Of all the places where a primer binds by mistake, one with the fewest mismatches. `known` is any
// one of them.
pub fn worst_site(
  genome: Genome,
  primer: [Base],
  own: Site,
  tolerance: Int,
  known: Match,
) -> Match {
  proved require is_unwanted(genome, primer, own, known),
    binds_at(genome, primer, known.strand, known.start, tolerance)
  claim is_worst_site(genome, primer, own, tolerance, result)

  own_start = genome.wrap(own.span.start)
  var worst = known
  for start in 0..genome.size() {
    // At no earlier position does the primer bind with fewer mismatches.
    invariant binds_no_closer(genome, primer, own, tolerance, worst.mismatches, start)

    for strand in Strand.all {
      if strand == own.strand and start == own_start { continue }
      here = compare(genome, primer, strand, start)
      if here.could_bind(tolerance) and here.mismatches < worst.mismatches { worst = here }
    }
  }

  worst
}
