import random
import ./dna { reverse_complement }
import ./index { Index }
import ./invented { random_bases, rotated }
import ./limits { Limits }

// Returns how many pairs around the region were left off, each of which the screen has to rule out.
fn check_left_off(ring: Genome, region: Span, max_product: Size, reach: Size) -> Int {
  limits = Limits {
    min_length: 22,
    max_length: 22,
    min_product: 0,
    max_product,
    by_product: true,
    reach,
  }

  index = Index(ring)
  forwards = primers.survey(index, region, :plus, limits).usable
  reverses = primers.survey(index, region, :minus, limits).usable
  screen = Screen(index, forwards + reverses, limits)
  lists = by_forward(screen, forwards, reverses, max_product)
  var left_off = 0, lead: Size = 0
  for row, forward in forwards {
    expect lists[row].is_sorted()
    for column, backward in reverses {
      if lists[row].has(column) or pairs.product(forward, backward).size > max_product { continue }

      expect screen.rules_out(forward, backward, edit lead)
      left_off += 1
    }
  }

  left_off
}

// The other copy is on either strand, and gains, loses or changes bases anywhere.
test "a pair is only left off if it makes a different product" {
  set_time_limit(120s)
  var busy = 0
  for seed in 0..60 {
    var rng = random.new(seed)
    one = random_bases(seed, 300)
    var other = copy one
    for _ in 0..rng.between(1, 3) {
      at = rng.between(60, 240)
      other =
        other[..at] + random_bases(rng.below(1 << 30), rng.below(4)) + other[at + rng.below(4)..]
    }

    if rng.chance(0.2) { other[rng.below(other.size)] = :n }
    if rng.chance(0.6) { other = reverse_complement(other) }
    bases = one + random_bases(100 + seed, 300) + other + random_bases(200 + seed, 300)
    cut = rng.below(bases.size)
    region = Span { start: (140 - cut).floor_mod(bases.size), size: 20 }
    ring = rotated(Genome { name: "", bases }, cut)
    if check_left_off(ring, region, 200, 200 + rng.below(4)) > 100 { busy += 1 }
  }

  expect busy >= 20
}

// The region lies between two copies of an inverted repeat, so each primer's other site is across
// it. A pair at the same place in both copies makes no product but its own.
test "a pair isn't left off for the product that it's meant to make" {
  one = random_bases(3, 150)
  bases = random_bases(4, 200) + one + random_bases(5, 40) + reverse_complement(one)
  _ = check_left_off(Genome { name: "", bases }, Span { start: 350, size: 40 }, 340, 340)
}
