// The region to amplify, as the user writes it.
import ./genome { Genome, Span }

pub type Position = Int where it >= 1

// Both ends are included. If `first` is the larger, the region runs across the file's ends.
pub data Region { first: Position, last: Position }

pub Region is Shown, FromText {
  misfit = "must be two positions, counted from 1, as in 54095-54600"

  fn text(self) -> Text { "{@first}-{@last}" }

  fn read(text: Str) -> Region? {
    (first, last) = text.cut('-')
    Region { first: try read_position(first), last: try read_position(try last) }
  }
}

fn read_position(text: Str) -> Position? { Position.of(try text.parse_digits(10)) }

// It's none if either end is past the genome's last base.
pub fn Region.span_in(self, genome: Genome) -> Span? {
  claim (result is not none) == (@first <= genome.bases.size and @last <= genome.bases.size)
  claim if result is some(span) {
    span.start == @first - 1
      and 1 <= span.size <= genome.bases.size
      and (span.start + span.size - 1).floor_mod(genome.bases.size) == @last - 1
  }

  if @first > genome.size() or @last > genome.size() { return none }
  Span { start: @first - 1, size: genome.wrap(@last - @first) + 1 }
}

// Printed positions mean what typed ones do: given back as a region, they name the very same bases.
pub proof fn coordinates_read_back(genome: Genome, span: Span) {
  require 1 <= span.size <= genome.bases.size
  claim Region.read(genome.coordinates(span)) is some(region)
    and region.span_in(genome) is some(again)
    and again.start == span.start.floor_mod(genome.bases.size)
    and again.size == span.size
}
