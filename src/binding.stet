// Where else a primer could bind. This module has the last word on that, and doesn't use the index.
import ./dna { Base, complement, may_match }
import ./genome { Genome, Site, Span, Strand }

// A primer can be extended wherever this many bases at its 3' end match, even if its 5' end hangs
// loose, as it does when only its first few bases are outside a repeat.
pub const anchor_size = 12

// A site may be a base shorter or longer than a primer. Then one base of the longer of the two is
// skipped, and this is its offset from the 5' end. The other bases are paired off in order.
pub type Gap = Size

pub spec fn lines_up(primer: [Base], site: Site, gap: Gap?) -> Bool {
  size = site.span.size
  match gap {
    none => size == primer.size
    some(skipped) =>
      (size == primer.size - 1 or size == primer.size + 1) and skipped < max(size, primer.size)
  }
}

// Which of `size` bases is in the pair with that number, when they lie against `other_size` bases.
pub spec fn paired_offset(size: Int, other_size: Int, gap: Gap?, pair: Int) -> Int {
  if size > other_size and gap is some(skipped) and pair >= skipped { pair + 1 } else { pair }
}

// Whether the two bases of a pair match. Pairs are numbered from the 5' end.
pub spec fn matches_at(genome: Genome, primer: [Base], site: Site, gap: Gap?, pair: Int) -> Bool {
  (start, size) = (site.span.start, site.span.size)
  in_primer = paired_offset(primer.size, size, gap, pair)
  in_site = paired_offset(size, primer.size, gap, pair)
  if not (0 <= in_primer < primer.size) { return false }
  may_match(primer[in_primer], match site.strand {
    :plus => genome.bases[(start + in_site).floor_mod(genome.bases.size)]
    :minus => complement(genome.bases[(start + size - 1 - in_site).floor_mod(genome.bases.size)])
  })
}

// The mismatches among the first `count` pairs.
spec fn mismatches_in(genome: Genome, primer: [Base], site: Site, gap: Gap?, count: Int) -> Int {
  claim result >= 0

  if count <= 0 { return 0 }
  mismatches_in(genome, primer, site, gap, count - 1)
    + if matches_at(genome, primer, site, gap, count - 1) { 0 } else { 1 }
}

pub spec fn mismatches_at(genome: Genome, primer: [Base], site: Site, gap: Gap?) -> Int {
  mismatches_in(genome, primer, site, gap, min(primer.size, site.span.size))
}

spec fn is_anchored_at(genome: Genome, primer: [Base], site: Site) -> Bool {
  every pair in max(0, primer.size - anchor_size)..primer.size {
    matches_at(genome, primer, site, none, pair)
  }
}

// A primer laid against a site. `mismatches` leaves out the gap.
pub data Match { site: Site, gap: Gap? = none, mismatches: Size, is_anchored: Bool }

// `other` is a true account of one way to lay the primer against its site.
spec fn is_true(genome: Genome, primer: [Base], other: Match) -> Bool {
  lines_up(primer, other.site, other.gap)
    and other.mismatches == mismatches_at(genome, primer, other.site, other.gap)
    and other.is_anchored == (other.gap is none and is_anchored_at(genome, primer, other.site))
}

// With a gap, a primer would nearly match just beside itself, so that doesn't count as elsewhere.
spec fn is_elsewhere(genome: Genome, own: Site, other: Match) -> Bool {
  span = other.site.span
  0 <= span.start < genome.bases.size
    and (other.site.strand != own.strand or match other.gap {
      none => span.start != own.span.start.floor_mod(genome.bases.size)
      some(_) => not genome.covers_any(own.span, span)
    })
}

pub spec fn is_unwanted(genome: Genome, primer: [Base], own: Site, other: Match) -> Bool {
  is_true(genome, primer, other) and is_elsewhere(genome, own, other)
}

// A gap counts as one mismatch.
spec fn distance_of(other: Match) -> Int {
  other.mismatches + if other.gap is none { 0 } else { 1 }
}

pub spec fn binds(other: Match, tolerance: Int) -> Bool {
  distance_of(other) <= tolerance or other.is_anchored
}

// A tie goes to the match with no gap.
spec fn is_closer(one: Match, other: Match) -> Bool {
  distance_of(one) < distance_of(other)
    or (distance_of(one) == distance_of(other) and one.gap is none and other.gap is not none)
}

// On either strand, with or without a gap, the primer can only bind at its own site.
pub spec fn is_unique(genome: Genome, primer: [Base], own: Site, tolerance: Int) -> Bool {
  every other: Match {
    if is_unwanted(genome, primer, own, other) { not binds(other, tolerance) }
  }
}

pub spec fn is_closest(genome: Genome, primer: [Base], own: Site, closest: Match) -> Bool {
  is_unwanted(genome, primer, own, closest) and every other: Match {
    if is_unwanted(genome, primer, own, other) { not is_closer(other, closest) }
  }
}

// The primer can bind at `worst`, and at no other place that's a closer match.
pub spec fn is_worst_site(
  genome: Genome,
  primer: [Base],
  own: Site,
  tolerance: Int,
  worst: Match,
) -> Bool {
  is_unwanted(genome, primer, own, worst) and binds(worst, tolerance) and every other: Match {
    if is_unwanted(genome, primer, own, other) and binds(other, tolerance) {
      not is_closer(other, worst)
    }
  }
}

fn Match.distance(self) -> Int {
  if @gap is none { @mismatches } else { @mismatches + 1 }
}

pub fn Match.could_bind(self, tolerance: Int) -> Bool { @distance() <= tolerance or @is_anchored }

pub fn Match.differences(self) -> Text {
  @mismatches.with_noun("mismatch", "mismatches") + if @gap is none { "" } else { " and a gap" }
}

fn compare(genome: Genome, primer: [Base], site: Site) -> Match {
  proved require site.span.size == primer.size
  claim result.site == site and is_true(genome, primer, result)

  var mismatches: Size = 0, matching_from = 0
  for offset, base in primer {
    invariant mismatches == mismatches_in(genome, primer, site, none, offset)
    invariant 0 <= matching_from <= offset
    invariant matching_from == 0 or not matches_at(genome, primer, site, none, matching_from - 1)
    invariant every pair in matching_from..offset { matches_at(genome, primer, site, none, pair) }

    if not may_match(base, genome.base_in(site, offset)) {
      mismatches += 1
      matching_from = offset + 1
    }
  }

  Match { site, mismatches, is_anchored: matching_from <= max(0, primer.size - anchor_size) }
}

// Puts the gap where it leaves the fewest mismatches. It's none if the distance is over
// `max_distance`.
fn compare_with_gap(genome: Genome, primer: [Base], site: Site, max_distance: Int) -> Match? {
  proved require site.span.size == primer.size - 1 or site.span.size == primer.size + 1
  claim if result is some(best) { best.site == site and is_true(genome, primer, best) }
  claim every gap: Gap {
    (result?.mismatches else max_distance) <= mismatches_at(genome, primer, site, gap)
  }

  pairs = min(primer.size, site.span.size)
  (primer_shift, site_shift) = (primer.size - pairs, site.span.size - pairs)

  // The pairs so far have `straight` mismatches if the gap is still to come, and at best `fewest`.
  var straight: Size = 0, fewest: Size = 0, best_gap: Gap = 0
  for pair in 0..pairs {
    invariant best_gap <= pair and fewest == mismatches_in(genome, primer, site, best_gap, pair)
    invariant every gap: Gap { fewest <= mismatches_in(genome, primer, site, gap, pair) }
    invariant every gap: Gap {
      if gap >= pair { straight == mismatches_in(genome, primer, site, gap, pair) }
    }

    if not may_match(primer[pair], genome.base_in(site, pair)) { straight += 1 }
    if not may_match(primer[pair + primer_shift], genome.base_in(site, pair + site_shift)) {
      fewest += 1
    }

    if straight < fewest {
      fewest = straight
      best_gap = pair + 1
    }

    if fewest >= max_distance {
      prove every gap: Gap {
        max_distance <= mismatches_in(genome, primer, site, gap, pairs)
      } by {
        mismatches_only_grow(genome, primer, site, gap, pair + 1, pairs)
      }

      return none
    }
  }

  Match { site, gap: best_gap, mismatches: fewest, is_anchored: false }
}

proof fn mismatches_only_grow(
  genome: Genome,
  primer: [Base],
  site: Site,
  gap: Gap,
  fewer: Int,
  more: Int,
) {
  require fewer <= more
  claim mismatches_in(genome, primer, site, gap, fewer)
    <= mismatches_in(genome, primer, site, gap, more)
}

// The primer's best match at `site`, unless that's its own place. A match with a gap is slow to
// work out, so it's left out too if its distance is over `max_distance`.
pub fn unwanted_at(
  genome: Genome,
  primer: [Base],
  own: Site,
  site: Site,
  max_distance: Int,
) -> Match? {
  require site.span.size > 0, own.span.size > 0
  proved require 0 <= site.span.start < genome.bases.size,
    primer.size - 1 <= site.span.size <= primer.size + 1
  claim if result is some(best) { is_unwanted(genome, primer, own, best) }
  claim every other: Match {
    if is_unwanted(genome, primer, own, other) and other.site == site {
      match result {
        some(best) => best.is_anchored == other.is_anchored and not is_closer(other, best)
        none => other.gap is not none and distance_of(other) > max_distance
      }
    }
  }

  if site.span.size == primer.size {
    if site.strand == own.strand and site.span.start == genome.wrap(own.span.start) { return none }
    return compare(genome, primer, site)
  }

  best = try compare_with_gap(genome, primer, site, max_distance)
  if site.strand == own.strand and genome.overlaps(own.span, site.span) { none } else { best }
}

// Some way to lay the primer against the site binds. It may be the primer's own.
pub spec fn binds_at(genome: Genome, primer: [Base], site: Site, tolerance: Int) -> Bool {
  any way: Match {
    way.site == site and is_true(genome, primer, way) and binds(way, tolerance)
  }
}

pub fn could_bind_at(genome: Genome, primer: [Base], site: Site, tolerance: Int) -> Bool {
  claim result == binds_at(genome, primer, site, tolerance)

  match (site.span.size - primer.size).abs() {
    0 => compare(genome, primer, site).could_bind(tolerance)
    1 => compare_with_gap(genome, primer, site, tolerance) is some(best)
      and best.could_bind(tolerance)
    else => false
  }
}

pub spec fn matches_fully(genome: Genome, primer: [Base], site: Site) -> Bool {
  site.span.size == primer.size
    and every pair in 0..primer.size { matches_at(genome, primer, site, none, pair) }
}

pub proof fn full_match_binds(genome: Genome, primer: [Base], site: Site, tolerance: Int) {
  require matches_fully(genome, primer, site)
  claim binds_at(genome, primer, site, tolerance)

  prove is_true(genome, primer, Match { site, mismatches: 0, is_anchored: true })
}

// A match that binds is worse than any that doesn't. Otherwise the closer one is worse.
spec fn is_worse(one: Match, other: Match, tolerance: Int) -> Bool {
  if binds(one, tolerance) == binds(other, tolerance) {
    is_closer(one, other)
  } else {
    binds(one, tolerance)
  }
}

// The lower, the worse.
fn Match.safety(self, tolerance: Int) -> (Bool, Int, Bool) {
  (not @could_bind(tolerance), @distance(), @gap is not none)
}

// Tries the primer at every site of both strands. It returns the closest match that binds, or if
// none does, the closest of all. `known` is any unwanted match, and wins a tie.
pub fn worst_site(
  genome: Genome,
  primer: [Base],
  own: Site,
  tolerance: Int,
  known: Match,
) -> Match {
  proved require is_unwanted(genome, primer, own, known)
  claim if binds(known, tolerance) or binds(result, tolerance) {
    is_worst_site(genome, primer, own, tolerance, result)
  } else {
    is_unique(genome, primer, own, tolerance) and is_closest(genome, primer, own, result)
  }

  var worst = known
  for start in 0..genome.size() {
    // Every earlier position has been searched, on both strands, with and without a gap.
    invariant is_worst_before(genome, primer, own, tolerance, worst, start, 0)

    for size in primer.size - 1..primer.size + 2 {
      for done, strand in Strand.all {
        invariant is_worst_before(genome, primer, own, tolerance, worst, start, size)
        invariant every other: Match {
          if is_unwanted(genome, primer, own, other)
              and other.site.span.start == start
              and other.site.span.size == size
              and Int(other.site.strand) < done {
            not is_worse(other, worst, tolerance)
          }
        }

        site = Site { span: Span { start, size }, strand }
        here = unwanted_at(genome, primer, own, site, worst.distance() - 1) else continue
        if here.safety(tolerance) < worst.safety(tolerance) { worst = here }
      }
    }
  }

  worst
}

// No unwanted match is worse, of those that begin before `start`, or there and with under `size`
// bases.
spec fn is_worst_before(
  genome: Genome,
  primer: [Base],
  own: Site,
  tolerance: Int,
  worst: Match,
  start: Int,
  size: Int,
) -> Bool {
  is_unwanted(genome, primer, own, worst) and every other: Match {
    span = other.site.span
    if is_unwanted(genome, primer, own, other)
        and (span.start < start or (span.start == start and span.size < size)) {
      not is_worse(other, worst, tolerance)
    }
  }
}

// The closest unwanted match, whether or not the primer could bind there. `known` wins a tie.
pub fn closest_site(genome: Genome, primer: [Base], own: Site, known: Match) -> Match {
  proved require is_unwanted(genome, primer, own, known)
  claim is_closest(genome, primer, own, result)

  // With this tolerance, every match that's as close as `known` binds.
  worst_site(genome, primer, own, known.distance(), known)
}

pub type Verdict = unique(closest: Match) | also_binds(Match)

// Whether the primer could bind anywhere but at its own site, by a search of every position.
pub fn judge_uniqueness(genome: Genome, primer: [Base], own: Site, tolerance: Int) -> Verdict {
  claim if result is :unique(closest) {
    is_unique(genome, primer, own, tolerance) and is_closest(genome, primer, own, closest)
  }

  claim if result is :also_binds(other) {
    is_unwanted(genome, primer, own, other) and binds(other, tolerance)
  }

  span = Span { start: genome.wrap(own.span.start), size: primer.size }
  opposite = compare(genome, primer, Site { span, strand: own.strand.other() })
  worst = worst_site(genome, primer, own, tolerance, opposite)
  if worst.could_bind(tolerance) { :also_binds(worst) } else { :unique(worst) }
}
