// Finds stretches and near matches quickly, with Go's suffix array. Nothing is proved about the Go,
// so each position that it returns is confirmed against the sequence.
import ./binding { Match, anchor_size }
import ./dna { Base }
import ./genome { Genome, Site, Span, Strand }
import ./suffix_array { SuffixArray }

pub const longest_stretch = 24

pub type Index { pub readonly genome: Genome, array: SuffixArray, unknown_positions: List<Int> }

// The index gave an answer that the sequence contradicts.
pub data WrongIndex {}

pub fn Index.new(take genome: Genome) -> Index {
  // The file's first bases are repeated at its end, so that a stretch across that point is found.
  text = List.filled_by(genome.size() + longest_stretch - 1, position => genome.at(position).letter)
  var unknown_positions = List<Int>()
  for position, base in genome.bases {
    if not base.is_known() { unknown_positions.push(position) }
  }

  Index { genome, array: SuffixArray.build(text), unknown_positions }
}

fn holds(genome: Genome, stretch: [Base], start: Int) -> Bool {
  for i, base in stretch {
    if genome.at(start + i) != base { return false }
  }

  true
}

// Where `stretch` starts on the plus strand, letter for letter, in no particular order. With a
// `limit`, it stops at that many.
pub fn Index.find(self, stretch: [Base], limit: Size? = none) -> List<Int> {
  require 1 <= stretch.size <= longest_stretch
  claim if succeeds {
    every start in result {
      0 <= start < @genome.bases.size
        and every i in 0..stretch.size { @genome.at(start + i) == stretch[i] }
    }
  }

  // Hits in the repeated bases are dropped below, so they mustn't use up the limit.
  asked = limit.map(most => most + longest_stretch - stretch.size) else -1
  var starts = List<Int>()
  for start in @array.lookup(stretch.map(base => base.letter), asked) {
    if starts.size == limit { break }
    is_in_text = 0 <= start < @genome.size() + longest_stretch - stretch.size
    if not is_in_text or not holds(@genome, stretch, start) { fail WrongIndex {} }

    // A hit in the repeated bases is also found at the file's beginning.
    if start < @genome.size() { starts.push(start) }
  }

  starts
}

// Parts of a primer, one of which matches exactly wherever it could bind. There's one more part
// than there may be mismatches, and the last lies within the 3' anchor. A gap counts as a mismatch,
// and like one it spoils at most one part.
fn seeds(primer_size: Size, tolerance: Size) -> List<Span> {
  require tolerance < primer_size

  List.filled_by(tolerance + 1, part => {
    end = primer_size * (part + 1) / (tolerance + 1)
    start = max(primer_size * part / (tolerance + 1), end - anchor_size)
    Span { start, size: end - start }
  })
}

// Where a primer could start on `strand`, if it's to bind there. With a gap, that holds for the
// bases on one side of it.
fn Index.likely_starts(self, primer: [Base], strand: Strand, tolerance: Size) -> List<Int> {
  var starts = List<Int>()
  for seed in seeds(primer.size, tolerance) {
    part = primer[seed.start..seed.end()]
    (hits, lead) = match strand {
      :plus => (@find(part), seed.start)
      :minus => (@find(dna.reverse_complement(part)), primer.size - seed.end())
    }

    for hit in hits { starts.push(hit - lead) }
  }

  // A lookup can't see through an ambiguity code, so each site that covers one is tried too.
  var untried = -primer.size
  for position in @unknown_positions {
    for start in max(untried, position - primer.size + 1)..=position { starts.push(start) }
    untried = position + 1
  }

  starts
}

// How a site's start and size may differ from those at a likely start. A gap moves one of its ends
// by a base.
const shifts = [(0, 0), (0, -1), (0, 1), (1, -1), (-1, 1)]

// Some place other than its own where the primer could bind.
pub fn Index.other_site(self, primer: [Base], own: Site, tolerance: Size) -> Match? {
  claim if succeeds and result is some(other) {
    binding.is_unwanted(@genome, primer, own, other) and binding.binds(other, tolerance)
  }

  for strand in Strand.all {
    starts = @likely_starts(primer, strand, tolerance)
    for (later, longer) in shifts {
      for start in starts {
        span = Span { start: @genome.wrap(start + later), size: primer.size + longer }
        here = binding.unwanted_at(@genome, primer, own, Site { span, strand }, tolerance)
        if here is some(other) and other.could_bind(tolerance) { return other }
      }
    }
  }

  none
}
