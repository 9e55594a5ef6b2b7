// A circular genome, and places on it. Positions count from 0 here, and from 1 when they're
// printed. A position before or after the file's ends goes on around the circle.
import ./dna { Base, complement }

// `size` bases in the file's order. A span may run across the point where the file ends and begins.
pub data Span { start: Int, size: Size }

pub fn Span.end(self) -> Int { @start + @size }

// The file holds the plus strand.
pub type Strand = plus | minus

pub fn Strand.other(self) -> Strand {
  if self == :plus { :minus } else { :plus }
}

// A span as it's read on one strand.
pub data Site { span: Span, strand: Strand }

pub fn Site.three_prime_end(self) -> Int {
  if @strand == :plus { @span.end() - 1 } else { @span.start }
}

pub type Bases = List<Base> where it.size > 0
pub data Genome { name: Text, bases: Bases }

pub fn Genome.size(self) -> Size { @bases.size }

// The position inside the file that is the same place on the circle.
pub fn Genome.wrap(self, position: Int) -> Size {
  claim result == position.floor_mod(@bases.size)

  // Searches call this for every base, so it avoids dividing where it can.
  if 0 <= position < @bases.size { position } else { position.floor_mod(@bases.size) }
}

pub fn Genome.at(self, position: Int) -> Base { @bases[@wrap(position)] }

// The base that is `offset` from the site's 5' end.
pub fn Genome.base_in(self, site: Site, offset: Int) -> Base {
  match site.strand {
    :plus => @at(site.span.start + offset)
    :minus => complement(@at(site.span.end() - 1 - offset))
  }
}

// The site's bases from 5' to 3', which is how a primer for that site is ordered.
pub fn Genome.bases_at(self, site: Site) -> List<Base> {
  claim result.size == site.span.size
  claim if site.strand == :plus {
    every i in 0..result.size {
      result[i] == @bases[(site.span.start + i).floor_mod(@bases.size)]
    }
  }

  claim if site.strand == :minus {
    every i in 0..result.size {
      result[i] == complement(@bases[(site.span.end() - 1 - i).floor_mod(@bases.size)])
    }
  }

  List.filled_by(site.span.size, offset => @base_in(site, offset))
}

// Whether the position is one of the span's, on any lap of the circle.
pub spec fn Genome.covers(self, span: Span, position: Int) -> Bool {
  (position - span.start).floor_mod(@bases.size) < span.size
}

pub spec fn Genome.covers_all(self, outer: Span, inner: Span) -> Bool {
  every i in 0..inner.size { @covers(outer, inner.start + i) }
}

pub spec fn Genome.covers_any(self, outer: Span, inner: Span) -> Bool {
  any i in 0..inner.size { @covers(outer, inner.start + i) }
}

// Whether all of `inner` is within `outer`.
pub fn Genome.encloses(self, outer: Span, inner: Span) -> Bool {
  claim if inner.size > 0 and outer.size < @bases.size { result == @covers_all(outer, inner) }

  // If `inner` starts in `outer` and runs past its end, this is its first base that's outside.
  spec past = outer.size - (inner.start - outer.start).floor_mod(@bases.size)
  prove if 0 < past and outer.size < @bases.size { not @covers(outer, inner.start + past) }
  @wrap(inner.start - outer.start) + inner.size <= outer.size
}

pub fn Genome.overlaps(self, one: Span, other: Span) -> Bool {
  claim if one.size > 0 and other.size > 0 { result == @covers_any(one, other) }

  // If they overlap, one of them covers the other's first base.
  prove if one.size > 0 {
    @covers(one, other.start + (one.start - other.start).floor_mod(@bases.size))
  }

  @wrap(other.start - one.start) < one.size or @wrap(one.start - other.start) < other.size
}

// What the user calls a position: 1 for the file's first base, on any lap.
pub spec fn Genome.number(self, position: Int) -> Int { position.floor_mod(@bases.size) + 1 }

// The span's first and last positions, counted from 1. The first is the larger if the span runs
// across the file's ends.
pub fn Genome.coordinates(self, span: Span) -> Text {
  claim result == "{@number(span.start)}-{@number(span.start + span.size - 1)}"

  "{@wrap(span.start) + 1}-{@wrap(span.end() - 1) + 1}"
}

pub fn Genome.place(self, site: Site) -> Text {
  claim site.strand != :plus or result == "{@coordinates(site.span)} (+)"
  claim site.strand != :minus or result == "{@coordinates(site.span)} (-)"

  "{@coordinates(site.span)} ({if site.strand == :plus { "+" } else { "-" }})"
}
