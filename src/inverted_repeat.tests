import random
import ./dna { Base }
import ./helpers { circle, circle_of }
import ./invented {
  draw_bases, draw_bases_between, draw_seed, invented_genome, plant, random_bases, rotated,
  with_copies,
}

fn copies(ring: Genome) -> List<Text> {
  find(Index(ring))
    .flat_map(repeat => [repeat.first, repeat.second].map(span => ring.coordinates(span)))
}

test "the planted repeat is found, wherever the file begins" {
  expect copies(invented_genome()) == ["7001-9000", "9501-11500"]
  expect copies(rotated(invented_genome(), 8000)) == ["11001-1000", "1501-3500"]
  expect copies(rotated(invented_genome(), 9200)) == ["301-2300", "9801-11800"]
  expect copies(rotated(invented_genome(), 11_500)) == ["7501-9500", "10001-12000"]
}

test "the copies may differ by substitutions, insertions and unknown bases" {
  var bases = copy invented_genome().bases
  bases[7400] = complement(bases[7400])
  bases[10_300] = :n
  longer = bases[..8500] + random_bases(3, 40) + bases[8500..]
  expect copies(circle_of(longer)) == ["7001-9040", "9541-11540"]
}

test "it's found even if the copies differ at every place that a sample would try" {
  one = random_bases(7, 1500)
  var other = copy one
  for i in 50..=1450 by each(25, 50, 100) { other[i] = complement(other[i]) }
  expect copies(rotated(with_copies(one, other), 40)) == ["261-1760", "2061-3560"]
}

test "no seed with a mirror image is ruled out, wherever the file begins" {
  var bases = random_bases(7, 200)
  plant(edit bases, 120, dna.reverse_complement(bases[30..50]))
  cut = each(0..200)
  starts = seed_starts(Index(rotated(circle_of(bases), cut)))
  expect starts.has((30 - cut).floor_mod(200)) and starts.has((120 - cut).floor_mod(200))
}

test "the shortest repeat is 1,000 bases" {
  one = random_bases(7, 1000)
  expect copies(with_copies(one, one)) == ["301-1300", "1601-2600"]
  expect copies(with_copies(one[1..], one[1..])).is_empty()
}

test "the copies may differ by up to 100 bases at a time" {
  one = random_bases(7, 1500)
  expect copies(
    with_copies(one, one[..700] + List.filled(100, Base.n) + one[each(700, 800)..])
  ).size == 2
  expect copies(with_copies(one, one[..700] + List.filled(101, Base.n) + one[each(700, 801)..]))
    .is_empty()
}

test "a longer difference cuts it in two, and the longer piece comes first" {
  one = random_bases(7, 2500)
  expect copies(with_copies(one, one[..1000] + List.filled(101, Base.n) + one[1101..]))
    == ["1402-2800", "3101-4499", "301-1300", "4601-5600"]
}

test "a repeat has to be inverted, and long enough" {
  var bases: List<Base> = random_bases(4, 6000)
  plant(edit bases, 4000, copy bases[..1500])
  plant(edit bases, 3000, dna.reverse_complement(bases[2000..2900]))
  expect copies(circle_of(bases)).is_empty()
}

test "tiny and simple genomes" {
  expect copies(circle(each("A", "AT", "N", "ACGT"))).is_empty()
  expect copies(circle("A".repeat(3000))).is_empty()
  expect copies(circle("AT".repeat(1500))).size == 2
}

test "a span is inside only if all of it is" {
  ring = invented_genome()
  [repeat] = find(Index(ring)) else panic("one was planted")
  expect repeat.placement(ring, between(7000, 9000)) == :inside
  expect repeat.placement(ring, between(11_499, 11_500)) == :inside
  expect repeat.placement(ring, between(6999, 7100)) == :partly_inside
  expect repeat.placement(ring, between(6000, 9200)) == :partly_inside
  expect repeat.placement(ring, between(9000, 9500)) == :outside
}

fn tandem(unit: [Base], size: Size) -> List<Base> { List.filled_by(size, i => unit[i % unit.size]) }

// A circle with two exact copies, and where they are. They have tandem repeats at their ends and
// within, and one at an end may go on past just one of the copies.
fn exact_copies(edit rng: random.Rng) -> (List<Base>, List<Span>) {
  (flank, size) = (300, rng.between(1000, 1400))
  var one = draw_bases(edit rng, size)
  var outer = draw_bases(edit rng, flank)
  var inner = draw_bases(edit rng, flank)
  for place in ["within", "start", "end"] {
    if rng.chance(0.3) { continue }
    unit = random_bases(draw_seed(edit rng), rng.between(1, [3, 30, 150][rng.below(3)]))
    inside = min(size - 40, 2 * unit.size + rng.below([5, 60, 1400][rng.below(3)]))
    beyond = if rng.chance(0.5) { rng.below(100) } else { 0 }
    stretch = tandem(unit, beyond + inside)
    if place == "within" {
      plant(edit one, rng.below(size - inside), stretch[beyond..])
    } else if place == "start" {
      plant(edit outer, flank - beyond, stretch[..beyond])
      plant(edit one, 0, stretch[beyond..])
    } else {
      plant(edit one, size - inside, stretch[..inside])
      plant(edit inner, 0, stretch[inside..])
    }
  }

  // No base mirrors itself, so the copies end here.
  outer[0] = outer[flank - 1]
  inner[flank - 1] = inner[0]

  // Or they're one tandem repeat from end to end, which only an N is sure to cut short.
  if rng.chance(0.1) {
    one = tandem(draw_bases_between(edit rng, 1, 40), size)
    for i in [0, flank - 1] {
      outer[i] = :n
      inner[i] = :n
    }
  }

  spans = [Span { start: flank, size }, Span { start: 2 * flank + size, size }]
  (with_copies(one, one, before: outer, between: inner).bases, spans)
}

test "exact copies are listed once with their own ends, however the file is turned or flipped" {
  set_time_limit(120s)
  first = each(0, 50, 100)
  for seed in first..first + 50 {
    var rng = random.new(seed)
    (bases, spans) = exact_copies(edit rng)
    for is_flipped in [false, true] {
      letters = if is_flipped { dna.reverse_complement(bases) } else { copy bases }
      starts = spans.map(span => if is_flipped { bases.size - span.end() } else { span.start })
      junction = starts[rng.below(2)] + rng.below(2) * spans[0].size
      for cut in [0, junction + rng.below(81) - 40, rng.below(bases.size)] {
        ring = rotated(circle_of(letters), cut.floor_mod(bases.size))
        planted = starts.map(start => ring.coordinates(Span { ..spans[0], start: start - cut }))
        expect copies(ring).sorted() == planted.sorted()
      }
    }
  }
}

test "of three copies, the first is listed with the one that it mirrors for longest" {
  one = random_bases(7, 1300)
  var other = copy one
  other[500] = complement(other[500])
  ring = with_copies(one, other)
  third = List.filled(3, Base.n) + dna.reverse_complement(one[..1200]) + List.filled(3, Base.n)
  expect copies(Genome { ..ring, bases: ring.bases + third })[..2] == ["301-1600", "1901-3200"]
}
