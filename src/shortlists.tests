import random
import ./dna { reverse_complement }
import ./helpers { circle_of }
import ./index { Index }
import ./invented { draw_bases_between, random_bases, rotated, with_copies }
import ./limits { Limits }

// Returns the pairs around the region that were left off, each of which the screen has to rule out.
fn check_left_off(
  ring: Genome,
  region: Span,
  max_product: Size,
  reach: Size,
) -> List<(Primer, Primer)> {
  limits = Limits {
    min_length: 22,
    max_length: 22,
    min_product: 0,
    max_product,
    by_product: true,
    reach,
  }

  index = Index(ring)
  forwards = primers.survey(index, region, :plus, limits).usable
  reverses = primers.survey(index, region, :minus, limits).usable
  candidates = Candidates { forwards, reverses }
  screen = Screen(index, candidates, limits)
  lists = by_forward(screen, candidates)
  var left_off = List<(Primer, Primer)>(), lead: Size = 0
  for row, forward in forwards {
    expect lists[row].is_sorted()
    for column, reverse in reverses {
      if lists[row].has(column) or pairs.product(forward, reverse).size > max_product { continue }

      expect screen.rules_out(forward, reverse, edit lead)
      left_off.push((forward, reverse))
    }
  }

  left_off
}

// The other copy is on either strand, and gains, loses or changes bases anywhere.
test "a pair is only left off if it makes a different product" {
  set_time_limit(120s)
  var busy = 0
  for seed in 0..60 {
    var rng = random.new(seed)
    one = random_bases(seed, 300)
    var other = copy one
    for _ in 0..rng.between(1, 3) {
      at = rng.between(60, 240)
      other = other[..at] + draw_bases_between(edit rng, 0, 3) + other[at + rng.below(4)..]
    }

    if rng.chance(0.2) { other[rng.below(other.size)] = :n }
    if rng.chance(0.6) { other = reverse_complement(other) }
    bases = one + random_bases(100 + seed, 300) + other + random_bases(200 + seed, 300)
    cut = rng.below(bases.size)
    region = Span { start: (140 - cut).floor_mod(bases.size), size: 20 }
    ring = rotated(circle_of(bases), cut)
    if check_left_off(ring, region, 200, 200 + rng.below(4)).size > 100 { busy += 1 }
  }

  expect busy >= 20
}

// The region lies between two copies of an inverted repeat, so each primer's other site is across
// it. A pair at the same place in both copies is one primer twice over, and makes no product but
// its own. So it has to be kept, though other pairs here are left off.
test "a pair isn't left off for the product that it's meant to make" {
  one = random_bases(3, 150)
  ring = with_copies(one, one, before: random_bases(4, 200), between: random_bases(5, 40))
  left_off = check_left_off(ring, Span { start: 350, size: 40 }, 340, 340)
  expect not left_off.is_empty()
  expect left_off.all(((forward, reverse)) => forward.bases != reverse.bases)
}
