// Finds stretches and near matches quickly, with Go's suffix array. Nothing is proved about the Go,
// so each position that it returns is confirmed against the sequence.
import ./binding { Match, anchor_size }
import ./dna { Base }
import ./genome { Genome, Site, Span, Strand }
import ./sites
import ./suffix_array { SuffixArray }

pub const longest_stretch = 24

pub type Index {
  pub readonly genome: Genome,
  array: SuffixArray,
  ambiguous_positions: List<Int>,
  here_or_next: List<u8>,  // the options of each base and the next together, for two laps
}

// The index gave an answer that the sequence contradicts.
pub data WrongIndex {}

pub fn Index.new(take genome: Genome) -> Index {
  // The file's first bases are repeated at its end, so that a stretch across that point is found.
  text = List.filled_by(genome.size() + longest_stretch - 1, position => genome.at(position).letter)
  var ambiguous_positions = List<Int>()
  for position, base in genome.bases {
    if base.is_ambiguous() { ambiguous_positions.push(position) }
  }

  here_or_next = List.filled_by(2 * genome.size(), position => {
    genome.at(position).options | genome.at(position + 1).options
  })

  Index { genome, array: SuffixArray.build(text), ambiguous_positions, here_or_next }
}

fn holds(genome: Genome, stretch: [Base], start: Int) -> Bool {
  for i, base in stretch {
    if genome.at(start + i) != base { return false }
  }

  true
}

// Where `stretch` starts on the plus strand, letter for letter, in no particular order. With a
// `limit`, it stops at that many.
pub fn Index.find(self, stretch: [Base], limit: Size? = none) -> List<Int> {
  require 1 <= stretch.size <= longest_stretch
  claim if succeeds {
    every start in result {
      0 <= start < @genome.bases.size
        and every i in 0..stretch.size { @genome.at(start + i) == stretch[i] }
    }
  }

  // Hits in the repeated bases are dropped below, so they mustn't use up the limit.
  asked = limit.map(most => most + longest_stretch - stretch.size) else -1
  var starts = List<Int>()
  for start in @array.lookup(stretch.map(base => base.letter), asked) {
    if starts.size == limit { break }
    is_in_text = 0 <= start < @genome.size() + longest_stretch - stretch.size
    if not is_in_text or not holds(@genome, stretch, start) { fail WrongIndex {} }

    // A hit in the repeated bases is also found at the file's beginning.
    if start < @genome.size() { starts.push(start) }
  }

  starts
}

// Parts of a primer, one of which matches exactly wherever it could bind. There's one more part
// than there may be mismatches, and the last lies within the 3' anchor. A gap counts as a mismatch,
// and like one it spoils at most one part.
fn seeds(primer_size: Size, tolerance: Size) -> List<Span> {
  require tolerance < primer_size

  List.filled_by(tolerance + 1, part => {
    end = primer_size * (part + 1) / (tolerance + 1)
    start = max(primer_size * part / (tolerance + 1), end - anchor_size)
    Span { start, size: end - start }
  })
}

// Where a primer could start on `strand`, if it's to bind there. With a gap, that holds for the
// bases on one side of it.
fn Index.likely_starts(
  self,
  primer: [Base],
  strand: Strand,
  tolerance: Size,
  find: fn([Base]) -> List<Int> fails WrongIndex,
) -> List<Int> {
  var starts = List<Int>()
  for seed in seeds(primer.size, tolerance) {
    part = primer[seed.start..seed.end()]
    (hits, lead) = match strand {
      :plus => (find(part), seed.start)
      :minus => (find(dna.reverse_complement(part)), primer.size - seed.end())
    }

    for hit in hits { starts.push(hit - lead) }
  }

  // A lookup can't see through an ambiguity code, so each site that covers one is tried too.
  var untried = -primer.size
  for position in @ambiguous_positions {
    for start in max(untried, position - primer.size + 1)..=position { starts.push(start) }
    untried = position + 1
  }

  starts
}

fn laid_on_plus(primer: [Base], strand: Strand) -> List<u8> {
  on_plus = if strand == :plus { copy primer } else { dna.reverse_complement(primer) }
  on_plus.map(base => base.options)
}

// On one side of a gap a primer lies at `start`, and on the other a base later. This counts its
// bases that match in neither place, and no match there is closer than that, even with no gap.
// `laid` has their options, as they lie on the plus strand.
fn Index.sure_differences(self, laid: [u8], start: Int) -> Int {
  from = @genome.wrap(start)
  beneath = @here_or_next[from..from + laid.size]
  var count = 0
  for i, options in laid {
    if (options & beneath[i]) == 0 { count += 1 }
  }

  count
}

// The spans at or beside a likely start where a primer could bind, with or without a gap. Most hits
// are by chance, and a quick count rules those out.
fn Index.spans_near(self, likely: Int, laid: [u8], strand: Strand, tolerance: Size) -> List<Span> {
  require anchor_size <= laid.size <= @genome.size()

  anchor = if strand == :plus { laid.size - anchor_size } else { 0 }
  var spans = List<Span>()
  if @sure_differences(laid, likely) <= tolerance
      or @sure_differences(laid[anchor..anchor + anchor_size], likely + anchor) == 0 {
    spans.push(Span { start: likely, size: laid.size })
  }

  for start in [likely - 1, likely] {
    if @sure_differences(laid, start) > tolerance { continue }
    spans.push(Span { start, size: laid.size + 1 })
    spans.push(Span { start: start + 1, size: laid.size - 1 })
  }

  spans
}

// Some place other than its own where the primer could bind.
pub fn Index.other_site(self, primer: [Base], own: Site, tolerance: Size) -> Match? {
  claim if succeeds and result is some(other) {
    binding.is_unwanted(@genome, primer, own, other) and binding.binds(other, tolerance)
  }

  for strand in Strand.all {
    laid = laid_on_plus(primer, strand)
    for likely in @likely_starts(primer, strand, tolerance, part => @find(part)) {
      for span in @spans_near(likely, laid, strand, tolerance) {
        site = Site { span: Span { ..span, start: @genome.wrap(span.start) }, strand }
        here = binding.unwanted_at(@genome, primer, own, site, tolerance) else continue
        if here.could_bind(tolerance) { return here }
      }
    }
  }

  none
}

// Where each stretch was found. Overlapping primers share most of their seeds, and a call to Go is
// slow.
pub type Hits = Map<List<Base>, List<Int>>

// The primer's sites on one strand, in order of their first positions.
pub fn Index.sites_on(
  self,
  strand: Strand,
  primer: [Base],
  tolerance: Size,
  edit hits: Hits,
) -> List<Site> {
  claim if succeeds {
    every site in result { sites.is_site(@genome, primer, site, tolerance) }
  }

  laid = laid_on_plus(primer, strand)
  starts = @likely_starts(
    primer,
    strand,
    tolerance,
    part => hits.get_or_insert_by(copy part, () => @find(part)),
  )

  // Several seeds may lead to the same span.
  var spans = Set<Span>()
  for likely in starts {
    for span in @spans_near(likely, laid, strand, tolerance) {
      spans.add(Span { ..span, start: @genome.wrap(span.start) })
    }
  }

  spans
    .map(span => Site { span, strand })
    .filter(site => sites.counts(@genome, primer, site, tolerance))
    .sorted_by(site => site.span.start)
}
