// A primer's sites: the places from which it could make a product. This module has the last word on
// them, and doesn't use the index.
import ./binding { binds_at, could_bind_at }
import ./dna { Base }
import ./genome { Genome, Site, Span, Strand }

// Wherever a primer binds, it nearly matches with a gap too, a base to either side. That's the same
// place, so a site with a gap is left out if it overlaps one with none on its strand.
pub spec fn is_site(genome: Genome, primer: [Base], site: Site, tolerance: Int) -> Bool {
  0 <= site.span.start < genome.bases.size
    and binds_at(genome, primer, site, tolerance)
    and (site.span.size == primer.size or not overlaps_gapless(genome, primer, site, tolerance))
}

spec fn overlaps_gapless(genome: Genome, primer: [Base], site: Site, tolerance: Int) -> Bool {
  any other: Site {
    0 <= other.span.start < genome.bases.size
      and other.span.size == primer.size
      and other.strand == site.strand
      and genome.covers_any(other.span, site.span)
      and binds_at(genome, primer, other, tolerance)
  }
}

// Whether it's one of the primer's sites. That's decided from the sequence alone, so a site that
// the index misses can't let in one with a gap.
pub fn counts(genome: Genome, primer: [Base], site: Site, tolerance: Int) -> Bool {
  require primer.size > 1
  claim result == is_site(genome, primer, site, tolerance)

  if not (0 <= site.span.start < genome.size()) { return false }
  if not could_bind_at(genome, primer, site, tolerance) { return false }
  site.span.size == primer.size or not meets_gapless(genome, primer, site, tolerance)
}

fn meets_gapless(genome: Genome, primer: [Base], site: Site, tolerance: Int) -> Bool {
  require primer.size > 0, site.span.size > 0
  claim result == overlaps_gapless(genome, primer, site, tolerance)

  // If there's such a site, it usually shares an end with this one.
  if binds_from(genome, primer, site, 0, tolerance) { return true }
  if binds_from(genome, primer, site, site.span.size - primer.size, tolerance) { return true }
  for offset in 1 - primer.size..site.span.size {
    invariant every shift in 1 - primer.size..offset {
      every other: Site {
        if is_shifted(genome, primer, site, shift, other) {
          not binds_at(genome, primer, other, tolerance)
        }
      }
    }

    if binds_from(genome, primer, site, offset, tolerance) { return true }
  }

  prove every other: Site {
    if 0 <= other.span.start < genome.bases.size
        and other.span.size == primer.size
        and other.strand == site.strand
        and genome.covers_any(other.span, site.span) {
      any shift in 1 - primer.size..site.span.size {
        is_shifted(genome, primer, site, shift, other)
      }
    }
  } by {
    spec ahead = (other.span.start - site.span.start).floor_mod(genome.bases.size)
    spec behind = (site.span.start - other.span.start).floor_mod(genome.bases.size)
    prove ahead < site.span.size or behind < primer.size
    prove is_shifted(genome, primer, site, ahead, other)
      and is_shifted(genome, primer, site, -behind, other)
  }

  false
}

// `other` has no gap, and begins `offset` bases from `site` on its strand.
spec fn is_shifted(genome: Genome, primer: [Base], site: Site, offset: Int, other: Site) -> Bool {
  other.strand == site.strand
    and other.span.size == primer.size
    and other.span.start == (site.span.start + offset).floor_mod(genome.bases.size)
}

fn binds_from(genome: Genome, primer: [Base], site: Site, offset: Int, tolerance: Int) -> Bool {
  proved require primer.size > 0, site.span.size > 0, -primer.size < offset < site.span.size
  claim if result { overlaps_gapless(genome, primer, site, tolerance) }
  claim every other: Site {
    if is_shifted(genome, primer, site, offset, other) {
      result == binds_at(genome, primer, other, tolerance)
    }
  }

  span = Span { start: genome.wrap(site.span.start + offset), size: primer.size }
  prove genome.covers(span, site.span.start + max(0, offset))
  could_bind_at(genome, primer, Site { ..site, span }, tolerance)
}

// Tries the primer at every position of both strands, with and without a gap.
pub fn find_all(genome: Genome, primer: [Base], tolerance: Int) -> List<Site> {
  require primer.size > 1
  claim every site: Site { result.has(site) == is_site(genome, primer, site, tolerance) }

  var found = List<Site>()
  for start in 0..genome.size() {
    for size in primer.size - 1..primer.size + 2 {
      for done, strand in Strand.all {
        invariant has_sites_before(found, genome, primer, tolerance, start, size, done)

        site = Site { span: Span { start, size }, strand }
        if counts(genome, primer, site, tolerance) { found.push(site) }
      }
    }
  }

  found
}

// `found` has just the sites that come before these, by their start, then size, then strand.
spec fn has_sites_before(
  found: [Site],
  genome: Genome,
  primer: [Base],
  tolerance: Int,
  start: Int,
  size: Int,
  strand: Int,
) -> Bool {
  every site in found { is_site(genome, primer, site, tolerance) } and every site: Site {
    span = site.span
    if is_site(genome, primer, site, tolerance)
        and (span.start < start
          or (span.start == start
            and (span.size < size or (span.size == size and Int(site.strand) < strand)))) {
      found.has(site)
    }
  }
}
