// Finds the genome's inverted repeats, by extending the index's hits on the other strand. They're
// only used to explain results. Whether a primer is unique never depends on them.
import ./dna { complement }
import ./genome { Genome, Site, Span }
import ./index { Index }
import ./laps { Laps }

// A chloroplast's is usually over 20,000 bases. Shorter repeats are just other places to bind.
pub const shortest_repeat = 1000

// The copies in a published genome often differ here and there. The repeat goes on past a
// difference of up to `longest_difference` bases if `rejoin_size` bases match after it.
const longest_difference = 100
const rejoin_size = 20

// A seed is a stretch whose mirror images are looked up, and those are its hits. It's no longer
// than the shortest match between two differences, so that every such match has a seed.
const seed_size = rejoin_size

// A seed with this many hits is common: it's in simple sequence, where its neighbors have as many.
const hits_per_seed = 8

// Extending a hit is slow, so only one common seed is followed up in this many bases.
const common_seed_spacing = 100

// A copy of the shortest repeat has this many seeds.
const seeds_per_repeat = shortest_repeat - seed_size + 1

// A stretch of this size seldom has a mirror image by chance.
const core_size = 12

// A repeat that's extended from a false image may run on past its true end, by about one
// difference. This is safely more than that.
const margin = 250

// How far apart the seeds are that are tried for a true image.
const realign_spacing = 100

pub data InvertedRepeat { first: Span, second: Span }

fn InvertedRepeat.size(self) -> Size { min(@first.size, @second.size) }

pub fn InvertedRepeat.coordinates(self, genome: Genome) -> Text {
  "{genome.coordinates(@first)} and {genome.coordinates(@second)}"
}

// The copies are long enough, and follow each other around the circle without overlapping.
pub spec fn InvertedRepeat.fits(self, genome: Genome) -> Bool {
  @first.size >= shortest_repeat
    and @second.size >= shortest_repeat
    and @first.start + @first.size <= @second.start
    and @second.start + @second.size <= @first.start + genome.bases.size
}

// One copy has every base of the span.
pub spec fn InvertedRepeat.has_all(self, genome: Genome, span: Span) -> Bool {
  genome.covers_all(@first, span) or genome.covers_all(@second, span)
}

pub spec fn InvertedRepeat.has_any(self, genome: Genome, span: Span) -> Bool {
  genome.covers_any(@first, span) or genome.covers_any(@second, span)
}

pub type Placement = inside | partly_inside | outside

pub fn InvertedRepeat.placement(self, genome: Genome, span: Span) -> Placement {
  claim if @fits(genome) and span.size > 0 {
    (result == :inside) == @has_all(genome, span)
      and (result == :outside) == not @has_any(genome, span)
  }

  if genome.encloses(@first, span) or genome.encloses(@second, span) { return :inside }
  if genome.overlaps(@first, span) or genome.overlaps(@second, span) {
    :partly_inside
  } else {
    :outside
  }
}

// Whether `count` bases going up from `low` mirror those going down from `high`, without meeting.
fn mirrors(genome: Genome, low: Int, high: Int, count: Size) -> Bool {
  if high - low + 1 < 2 * count { return false }
  for i in 0..count {
    base = genome.at(low + i)
    if not base.is_known() or base != complement(genome.at(high - i)) { return false }
  }

  true
}

// The nearest positions at which the copies match again, after a difference.
fn rejoin(genome: Genome, low: Int, high: Int) -> (Int, Int)? {
  for skipped in 1..=2 * longest_difference {
    for up in max(0, skipped - longest_difference)..=min(skipped, longest_difference) {
      down = skipped - up
      if mirrors(genome, low + up, high - down, rejoin_size) { return (low + up, high - down) }
    }
  }

  none
}

// Grows both copies into the gap between them, and returns the gap that's left.
fn narrow(genome: Genome, gap: Span) -> Span {
  var low = gap.start, high = gap.end() - 1
  loop {
    while mirrors(genome, low, high, 1) {
      low += 1
      high -= 1
    }

    rejoined = rejoin(genome, low, high) else return between(low, high + 1)
    low = rejoined.0
    high = rejoined.1
  }
}

fn between(start: Int, end: Int) -> Span { Span { start, size: end - start } }

// The two gaps between `seed` and its mirror image, which starts at `hit`. It's none if those
// overlap.
fn gaps(genome: Genome, seed: Span, hit: Int) -> (Span, Span)? {
  mirror = Span { start: seed.start + genome.wrap(hit - seed.start), size: seed.size }
  if genome.overlaps(seed, mirror) { return none }
  (between(seed.end(), mirror.start), between(mirror.end(), seed.start + genome.size()))
}

// How many bases around `seed` mirror those around `hit`, with no difference at all.
fn exact_size(genome: Genome, laps: Laps, seed: Span, hit: Int) -> Size {
  (after, before) = gaps(genome, seed, hit) else return 0
  seed.size + [after, before].sum(gap => {
    far_half = between(gap.end() - gap.size / 2, gap.end())
    laps.agreement(genome, gap.start, Site { span: far_half, strand: :minus })
  })
}

// The whole repeat around `seed`, whose mirror image starts at `hit`.
fn extend(genome: Genome, seed: Span, hit: Int) -> InvertedRepeat? {
  (after, before) = try gaps(genome, seed, hit)
  (inner, outer) = (narrow(genome, after), narrow(genome, before))
  InvertedRepeat {
    first: between(outer.end() - genome.size(), inner.start),
    second: between(inner.end(), outer.start),
  }
}

// Where the span's bases are found on the other strand. An ambiguous base mirrors nothing.
fn mirror_images(index: Index, span: Span, limit: Size? = none) -> List<Int> {
  image = index.genome.bases_at(Site { span, strand: :minus })
  if image.all(base => base.is_known()) { index.find(image, limit) } else { [] }
}

// The seed's true image, unless that's in doubt. In a tandem repeat, it also mirrors places that
// are whole units away, and between two differences one of those may be exact for the most bases.
fn true_image(index: Index, laps: Laps, seed: Span, rough: InvertedRepeat) -> Int? {
  genome = index.genome

  // An image in a third copy is left for another repeat, unless it makes this one longer.
  rivals = mirror_images(index, seed).filter(hit => {
    genome.overlaps(rough.second, Span { ..seed, start: hit })
      or exact_size(genome, laps, seed, hit) > rough.size()
  })

  best = try rivals.max_by(hit => exact_size(genome, laps, seed, hit))
  enough = max(shortest_repeat, rough.size() - margin)
  if rivals.size == 1 or exact_size(genome, laps, seed, best) >= enough { best } else { none }
}

// A repeat that was extended from a false image may have the wrong ends. This extends it again from
// a true one, near `start` but well inside. It's left as it is if there's none.
fn realign(index: Index, laps: Laps, rough: InvertedRepeat, start: Int) -> InvertedRepeat {
  claim if succeeds and rough.fits(index.genome) { result.fits(index.genome) }

  last = rough.first.end() - margin
  for from in start.clamp(rough.first.start + margin, last)..=last by realign_spacing {
    seed = Span { start: from, size: seed_size }
    hit = true_image(index, laps, seed, rough) else continue
    aligned = extend(index.genome, seed, hit) else continue
    if aligned.size() >= shortest_repeat { return aligned }
  }

  rough
}

// Every position whose seed may have a mirror image. A sample wouldn't do, since the copies may
// differ at each position in it. But neighboring seeds share a core, and if that has no image, then
// one lookup rules them all out.
fn seed_starts(index: Index) -> List<Int> {
  neighbors = seed_size - core_size + 1
  var starts = List<Int>()
  for first in 0..index.genome.size() by neighbors {
    core = Span { start: first + neighbors - 1, size: core_size }
    if mirror_images(index, core, 1).is_empty() { continue }
    for start in first..min(first + neighbors, index.genome.size()) { starts.push(start) }
  }

  starts
}

// Decides which hits are extended, as the seeds go by in order.
data Rationing { next_common_seed: Int = 0, common_in_a_row: Int = 0 }

// A rare seed gets all of its hits. A common one gets its first few, or none if it's too soon after
// the last that did.
fn Rationing.hits_to_extend(edit self, index: Index, laps: Laps, seed: Span) -> List<Int> {
  hits = mirror_images(index, seed, hits_per_seed)
  if hits.size < hits_per_seed {
    @common_in_a_row = 0
    return hits
  }

  // So many in a row could be a whole copy, in which no seed's first few hits have its true image.
  @common_in_a_row += 1
  if @common_in_a_row == seeds_per_repeat {
    @common_in_a_row = 0
    return if best_image(index, laps, seed) is some(best) { [best] } else { hits }
  }

  if seed.start < @next_common_seed { return [] }
  @next_common_seed = seed.start + common_seed_spacing
  hits
}

// Of all the seed's images, the one that's exact for the most bases.
fn best_image(index: Index, laps: Laps, seed: Span) -> Int? {
  mirror_images(index, seed).max_by(hit => exact_size(index.genome, laps, seed, hit))
}

// A seed and its hit add up to the same axis all along a repeat. This has where the last repeat on
// each axis ended, if it was too short, so that it isn't extended again from each of its seeds.
type ShortRepeatEnds = Map<Int, Int>

// The longest repeat that one of the seed's hits extends to, unless they're all too short.
fn longest_from(
  genome: Genome,
  seed: Span,
  hits: [Int],
  edit short_ends: ShortRepeatEnds,
) -> InvertedRepeat? {
  claim if result is some(repeat) { repeat.fits(genome) }

  var longest: InvertedRepeat? = none
  for hit in hits {
    axis = genome.wrap(seed.start + hit)
    if short_ends.get(axis) is some(end) and seed.start < end { continue }
    found = extend(genome, seed, hit) else continue
    if found.size() < shortest_repeat {
      short_ends[axis] = found.first.end()
    } else if longest is not some(known) or found.size() > known.size() {
      longest = found
    }
  }

  longest
}

// The inverted repeats of at least `shortest_repeat` bases, longest first. There's usually one, but
// a long difference between its copies cuts it in two.
pub fn find(index: Index) -> List<InvertedRepeat> {
  claim if succeeds {
    every repeat in result { repeat.fits(index.genome) }
  }

  genome = index.genome
  laps = Laps(genome)
  var repeats = List<InvertedRepeat>()
  var rationing = Rationing {}, short_ends = ShortRepeatEnds()
  for start in seed_starts(index) {
    seed = Span { start, size: seed_size }
    if repeats.any(known => known.placement(genome, seed) != :outside) { continue }

    hits = rationing.hits_to_extend(index, laps, seed)
    rough = longest_from(genome, seed, hits, edit short_ends) else continue
    repeat = realign(index, laps, rough, start)

    // A seed outside a repeat may lead into it. It's left to its own seeds, so it's listed once.
    if genome.encloses(repeat.first, seed) { repeats.push(repeat) }
  }

  repeats.sorted_by(repeat => -repeat.size())
}
