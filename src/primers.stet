// Single primers: which sites beside a region meet the limits, and how good each is.
import ./binding { Match }
import ./chemistry { Celsius, Pairing }
import ./dna { Base }
import ./genome { Genome, Site, Span, Strand }
import ./index { Index }
import ./limits { Limits }

// Lower is better. One point is as bad as being a degree off.
pub type Penalty = Decimal(2)

pub type Tenths = Decimal(1)

// `bases` are the genome's, from 5' to 3'. `oligo` has any tail in front of them. It's what is in
// the tube, so it's what can pair with itself or a partner.
pub data Primer {
  site: Site,
  bases: List<Base>,
  oligo: List<Base>,
  tm: Celsius,
  pairing: Pairing,
  penalty: Penalty,
}

// The limits on a single primer, in the order that they're tried.
pub type Flaw = ambiguous | tm | gc | self_pairing | not_unique

// The primer is the sequence at its site, its figures are its own, and they're within the limits.
pub spec fn is_sound(primer: Primer, genome: Genome, limits: Limits) -> Bool {
  size = primer.bases.size
  primer.bases == genome.bases_at(primer.site)
    and size == primer.site.span.size
    and limits.min_length <= size <= limits.max_length
    and primer.bases.all(base => base.is_known())
    and primer.tm == chemistry.melting_temperature(primer.bases)
    and limits.min_tm <= primer.tm <= limits.max_tm
    and limits.min_gc * size
      <= 100 * primer.bases.count(base => base is :g | :c)
      <= limits.max_gc * size
    and primer.oligo == limits.tail_on(primer.site.strand) + primer.bases
    and primer.pairing == chemistry.pairing(primer.oligo, primer.oligo)
    and primer.pairing.anywhere <= limits.max_pairing
    and primer.pairing.at_end <= limits.max_end_pairing
    and primer.penalty
      == distance_from_ideal(primer.bases, primer.tm, limits) + pairing_penalty(primer.pairing)
}

// The primer meets every limit on its own, and can't bind anywhere else on either strand, unless
// it's to be judged by its pair's products.
pub spec fn is_usable(primer: Primer, genome: Genome, limits: Limits) -> Bool {
  is_sound(primer, genome, limits)
    and (limits.by_product
      or binding.is_unique(genome, primer.bases, primer.site, limits.mismatches))
}

pub fn allows(limits: Limits, pairing: Pairing) -> Bool {
  pairing.anywhere <= limits.max_pairing and pairing.at_end <= limits.max_end_pairing
}

// Applies every limit that needs no search.
fn measure(genome: Genome, site: Site, limits: Limits) -> Primer fails Flaw {
  require limits.min_length <= site.span.size <= limits.max_length
  claim if succeeds { result.site == site and is_sound(result, genome, limits) }
  claim every primer: Primer {
    if primer.site == site and is_sound(primer, genome, limits) { succeeds and result == primer }
  }

  bases = genome.bases_at(site)
  if not bases.all(base => base.is_known()) { fail Flaw.ambiguous }
  tm = chemistry.melting_temperature(bases)
  if not (limits.min_tm <= tm <= limits.max_tm) { fail Flaw.tm }
  gc = 100 * chemistry.gc_count(bases)
  if not (limits.min_gc * bases.size <= gc <= limits.max_gc * bases.size) { fail Flaw.gc }
  oligo = limits.tail_on(site.strand) + bases
  pairing = chemistry.pairing(oligo, oligo)
  if not allows(limits, pairing) { fail Flaw.self_pairing }
  Primer {
    site,
    bases,
    oligo,
    tm,
    pairing,
    penalty: distance_from_ideal(bases, tm, limits) + pairing_penalty(pairing),
  }
}

pub fn gc_percent(bases: [Base]) -> Tenths {
  Tenths.from_ratio(100 * chemistry.gc_count(bases), bases.size, :half_up)
    else panic("a primer has bases")
}

pub fn pairing_penalty(pairing: Pairing) -> Penalty {
  Penalty.units(20 * pairing.anywhere + 30 * pairing.at_end)
}

// The ideal temperature and GC content are the middles of their limits.
fn distance_from_ideal(bases: [Base], tm: Celsius, limits: Limits) -> Penalty {
  tm_off = (10 * tm.units - 5 * (limits.min_tm.units + limits.max_tm.units)).abs()
  gc_off = (gc_percent(bases).units - 5 * (limits.min_gc + limits.max_gc)).abs()
  Penalty.units(tm_off + gc_off)
}

// What became of the sites on one side of the region.
pub data Flank {
  usable: List<Primer> = [],
  flaws: Map<Flaw, Int> = Map(),
  nearest_not_unique: (Primer, Match)? = none,
}

// Tries every site that leaves room for a partner, working outward from the region. Forward primers
// are on the plus strand before it, and reverse primers are on the minus strand after it.
pub fn survey(index: Index, region: Span, strand: Strand, limits: Limits) -> Flank {
  claim if succeeds {
    every primer in result.usable {
      is_beside(primer.site, region, strand) and is_sound(primer, index.genome, limits)
    }
  }

  // No usable primer is left out, whatever the index answers.
  claim if succeeds {
    every primer: Primer {
      if is_usable(primer, index.genome, limits)
          and is_beside(primer.site, region, strand)
          and leaves_room(primer.site, index.genome, region, limits) {
        result.usable.has(primer)
      }
    }
  }

  // The site that's kept for the explanation is the closest match at which that primer can bind.
  claim if succeeds and result.nearest_not_unique is some((primer, other)) {
    binding.is_worst_site(index.genome, primer.bases, primer.site, limits.mismatches, other)
  }

  var flank = Flank {}
  genome_part = limits.genome_part(index.genome)
  if genome_part.shortest > index.genome.size() { return flank }
  room = genome_part.longest - region.size - limits.min_length
  for gap in 0..room {
    invariant is_surveyed(flank.usable, index.genome, region, strand, limits, gap, 0)

    for size in limits.min_length..=min(limits.max_length, room - gap) {
      invariant is_surveyed(flank.usable, index.genome, region, strand, limits, gap, size)

      start = if strand == :plus { region.start - gap - size } else { region.end() + gap }
      site = Site { span: Span { start, size }, strand }
      primer = measure(index.genome, site, limits) catch flaw {
        flank.flaws.increment(flaw)
        continue
      }

      if not limits.by_product
          and index.other_site(primer.bases, site, limits.mismatches) is some(other) {
        flank.flaws.increment(:not_unique)
        if flank.nearest_not_unique is none {
          worst = binding.worst_site(index.genome, primer.bases, site, limits.mismatches, other)
          flank.nearest_not_unique = (primer, worst)
        }
      } else {
        flank.usable.push(primer)
      }
    }
  }

  flank
}

// The site is on `strand`, clear of the region, with its 3' end toward it.
pub spec fn is_beside(site: Site, region: Span, strand: Strand) -> Bool {
  site.strand == strand and match strand {
    :plus => site.span.start + site.span.size <= region.start
    :minus => site.span.start >= region.start + region.size
  }
}

// The number of bases between the region and a site that's beside it.
spec fn gap_to(site: Site, region: Span) -> Int {
  match site.strand {
    :plus => region.start - (site.span.start + site.span.size)
    :minus => site.span.start - (region.start + region.size)
  }
}

// A product within the limits could hold the site, the region, the shortest partner and the tails.
pub spec fn leaves_room(site: Site, genome: Genome, region: Span, limits: Limits) -> Bool {
  limits.min_product <= genome.bases.size + limits.tails_size()
    and site.span.size + gap_to(site, region) + region.size + limits.min_length
      <= min(limits.max_product - limits.tails_size(), genome.bases.size)
}

// `found` has each usable primer that's nearer than `gap`, or as near and shorter than `size`.
spec fn is_surveyed(
  found: [Primer],
  genome: Genome,
  region: Span,
  strand: Strand,
  limits: Limits,
  gap: Int,
  size: Int,
) -> Bool {
  every primer: Primer {
    if is_usable(primer, genome, limits)
        and is_beside(primer.site, region, strand)
        and leaves_room(primer.site, genome, region, limits)
        and (gap_to(primer.site, region) < gap
          or (gap_to(primer.site, region) == gap and primer.site.span.size < size)) {
      found.has(primer)
    }
  }
}
