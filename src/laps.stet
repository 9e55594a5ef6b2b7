// Compares long stretches of the circle quickly.
import ./dna
import ./genome { Genome, Site, Span }
import ./products

// The letters of two laps of the circle, so that any two stretches can be compared as slices.
// `sure` is the plus strand with a ? for each base that isn't A, C, G or T, which then equals
// nothing.
pub type Laps { sure: List<u8>, plus: List<u8>, minus: List<u8> }

pub spec fn Laps.are_of(self, genome: Genome) -> Bool {
  size = 2 * genome.bases.size
  @sure.size == size and @plus.size == size and @minus.size == size and every i in 0..size {
    base = genome.bases[i.floor_mod(genome.bases.size)]
    @plus[i] == base.letter
      and @minus[size - 1 - i] == dna.complement(base).letter
      and if base.is_known() { @sure[i] == base.letter }
  }
}

pub fn Laps.new(genome: Genome) -> Laps {
  claim result.are_of(genome)

  bases = genome.bases + genome.bases
  Laps {
    sure: bases.map(base => if base.is_known() { base.letter } else { '?' }),
    plus: bases.map(base => base.letter),
    minus: dna.reverse_complement(bases).map(base => base.letter),
  }
}

// How many of the file's bases from `start` are A, C, G or T, and read like `other` from its 5'
// end.
pub fn Laps.agreement(self, genome: Genome, start: Int, other: Site) -> Size {
  require other.span.size <= genome.size()

  (own, from, size) = (genome.wrap(start), genome.wrap(other.span.start), other.span.size)
  end = @minus.size - from
  letters = if other.strand == :plus { @plus[from..from + size] } else { @minus[end - size..end] }
  @sure[own..own + size].common_prefix(letters).size
}

// It's proved never to deny that a product is the same, which is all that ruling out a pair needs.
// `products.has_same_letters` has the last word.
pub fn Laps.may_be_same(self, genome: Genome, own: Span, other: Span) -> Bool {
  require other.size <= genome.size()
  proved require @are_of(genome)
  claim if products.is_same(genome, own, other) { result }

  if other.size != own.size { return false }
  (own_start, start) = (genome.wrap(own.start), genome.wrap(other.start))
  letters = @sure[own_start..own_start + own.size]
  end = @minus.size - start
  prove every i in 0..own.size {
    (own_start + i).floor_mod(genome.bases.size) == (own.start + i).floor_mod(genome.bases.size)
      and (start + i).floor_mod(genome.bases.size) == (other.start + i).floor_mod(genome.bases.size)
  }

  prove every i in 0..own.size {
    @minus[end - own.size + i]
      == dna.complement(
        genome.bases[(other.start + other.size - 1 - i).floor_mod(genome.bases.size)]
      ).letter
  }

  prove if products.is_same(genome, own, other) {
    every i in 0..own.size { letters[i] == @plus[start + i] }
      or every i in 0..own.size { letters[i] == @minus[end - own.size + i] }
  }

  letters == @plus[start..start + own.size] or letters == @minus[end - own.size..end]
}
