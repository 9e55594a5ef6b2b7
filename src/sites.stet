// A primer's sites: the places from which it could make a product. This module has the last word on
// them, and doesn't use the index.
import ./binding { binds_at, could_bind_at }
import ./dna { Base }
import ./genome { Genome, Site, Span, Strand }

// Wherever a primer binds, it nearly matches with a gap too, a base to either side. That's the same
// place, so a site with a gap is left out if it overlaps one with none on its strand.
pub spec fn is_site(genome: Genome, primer: [Base], site: Site, tolerance: Int) -> Bool {
  0 <= site.span.start < genome.bases.size
    and binds_at(genome, primer, site, tolerance)
    and (site.span.size == primer.size or not overlaps_gapless(genome, primer, site, tolerance))
}

spec fn overlaps_gapless(genome: Genome, primer: [Base], site: Site, tolerance: Int) -> Bool {
  any other: Site {
    0 <= other.span.start < genome.bases.size
      and other.span.size == primer.size
      and other.strand == site.strand
      and genome.covers_any(other.span, site.span)
      and binds_at(genome, primer, other, tolerance)
  }
}

// Whether it's one of the primer's sites. That's decided from the sequence alone, so a site that
// the index misses can't let in one with a gap.
pub fn counts(genome: Genome, primer: [Base], site: Site, tolerance: Int) -> Bool {
  require primer.size > 1
  claim result == is_site(genome, primer, site, tolerance)

  if not (0 <= site.span.start < genome.size()) { return false }
  if not could_bind_at(genome, primer, site, tolerance) { return false }
  if site.span.size == primer.size { return true }

  // One with no gap usually shares an end with it, so the search begins there and goes around.
  count = site.span.size + primer.size - 1
  for step in 0..count {
    offset = (step + primer.size - 2) % count - (primer.size - 1)
    span = Span { start: genome.wrap(site.span.start + offset), size: primer.size }
    if could_bind_at(genome, primer, Site { ..site, span }, tolerance) { return false }
  }

  true
}

// Tries the primer at every position of both strands, with and without a gap.
pub fn search_circle(genome: Genome, primer: [Base], tolerance: Int) -> List<Site> {
  require primer.size > 1
  claim every site: Site { result.has(site) == is_site(genome, primer, site, tolerance) }

  var found = List<Site>()
  for start in 0..genome.size() {
    for size in primer.size - 1..primer.size + 2 {
      for strand in Strand.all {
        site = Site { span: Span { start, size }, strand }
        if counts(genome, primer, site, tolerance) { found.push(site) }
      }
    }
  }

  found
}
