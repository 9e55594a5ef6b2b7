import random
import ./dna { Base }
import ./helpers { circle_of }
import ./index { Index }
import ./invented {
  draw_bases, draw_bases_between, invented_genome, plant, random_bases, rotated, spacer,
  with_copies,
}
import ./report
import ./tail { Tail }

const short = Limits { max_product: 300 }

fn told(start: Int, size: Size, limits: Limits = short, ring: Genome = invented_genome()) -> Text {
  region = Span { start, size }
  report.write(ring, region, limits, 5, picker.pick(Index(ring), region, limits, 5))
}

test "a region in either copy of the inverted repeat is explained" {
  expect told(each(7000, 8900, 10_000), 100).contains("Your region lies inside the inverted repeat")
  expect told(11_950, 100, short, rotated(invented_genome(), 8000))
    .contains("Your region lies inside the inverted repeat (11001-1000 and 1501-3500)")
}

test "a region on either side of a long difference between the copies is explained" {
  one = random_bases(7, 3000)
  first = one[..1800] + random_bases(8, 150) + one[1800..]
  ring = with_copies(first, one, before: random_bases(9, 300), between: random_bases(10, 300))
  (start, copies) = each((1000, "300-2100 and 4951-1"), (2800, "2251-3450 and 3751-4950"))
  text = told(start, 100, short, ring)
  expect text.contains("Your region lies inside the inverted repeat ({copies})")
  expect text.contains("That match is in the inverted repeat.")
  expect text.contains("Inverted repeat  300-2100 and 4951-1; 2251-3450 and 3751-4950\n")
}

test "a shorter repeat doesn't hide one whose copies differ every 100 bases" {
  longer = random_bases(7, 2500)
  var other = copy longer
  for i in 10..2500 by 100 {
    other[i] = dna.complement(other[i])
    other[2499 - i] = dna.complement(other[2499 - i])
  }

  ring = with_copies(longer, other, before: invented_genome().bases, between: random_bases(8, 300))
  expect told(13_000, 100, short, ring).contains("Your region lies inside the inverted repeat")
}

test "the size to span is that of the copy with the region in it" {
  bases = invented_genome().bases
  longer_first = circle_of(bases[..8500] + random_bases(3, 40) + bases[8500..])
  expect told(7900, 100, short, longer_first).contains("span all 2040 of its bases")
  expect told(10_500, 100, short, longer_first).contains("span all 2000 of its bases")
}

test "it's still explained if the product may reach out of the repeat" {
  text = told(7900, 100, Limits { max_product: 2200, min_length: 22, max_length: 22 })
  expect text.contains("lies inside the inverted repeat") and text.contains("Pair 1:")
  expect text.contains("unique all the same") and not text.contains("has to span")
}

test "by product, the primers are only called unique if they all are" {
  limits = Limits { max_product: 2200, min_length: 22, max_length: 22, by_product: true }
  whole_copy = told(7000, 2000, limits)
  expect whole_copy.contains("unique all the same") and not whole_copy.contains("not unique")

  // Just one primer of each pair is outside the repeat.
  at_edge = told(7000, 100, Limits { ..limits, max_product: 300 })
  expect at_edge.contains("lies inside")
    and at_edge.count("not unique") == at_edge.count("Pair ") > 0
  expect not at_edge.contains("unique all the same")
}

// One copy of the repeat has `extra` on each side of the region.
fn told_with_insertions(extra: [Base]) -> Text {
  bases = invented_genome().bases
  longer = bases[..7880] + extra + bases[7880..8040] + extra + bases[8040..]
  told(7900, 100, short, circle_of(longer))
}

test "a one-base insertion doesn't make a primer in the repeat unique" {
  text = told_with_insertions([:c])
  expect text.contains("lies inside the inverted repeat") and text.contains("No pair meets")
}

test "primers that are unique only by a longer insertion aren't promised a single product" {
  text = told_with_insertions([:c, :c])
  expect text.contains("lies inside the inverted repeat") and text.contains("Pair 1:")
  expect text.contains("may still bind both") and not text.contains("only the product")
}

test "a region that only one copy has isn't said to be there twice" {
  bases = invented_genome().bases
  longer = bases[..8000] + random_bases(3, 90) + bases[8000..]
  expect told(8020, 50, short, circle_of(longer))
    .contains("Except where the copies differ, the genome has it twice")
}

test "a region at the repeat's edge, or just beside it" {
  across = told(6950, 100)
  expect across.contains("Part of your region lies in the inverted repeat")
  expect across.contains("Every reverse primer") and not across.contains("Every forward primer")
  beside = told(6900, 100)
  expect beside.contains("That match is in the inverted repeat")
    and not beside.contains("our region")
}

test "a primer's exact copy is named, and not a weaker match that's found first" {
  var bases = copy invented_genome().bases
  plant(edit bases, 3500, copy bases[7888..7900])
  expect told(7900, 100, short, circle_of(bases)).contains(
    "at 7878-7900 (+), also matches 10601-10623 (-) with 0 mismatches.\nThat match is in the inverted"
  )
}

test "another repeat isn't blamed on the inverted repeat" {
  text = told(1125, 50, Limits { max_product: 180 })
  expect text.contains("also matches 41") and not text.contains("the inverted repeat")
}

test "a lack of room is explained" {
  expect told(500, 265).contains("at least 301 bases, but --max-product is 300.")
  expect told(599, 11_901).contains("put its lower position first")
  expect told(0, 12_000).contains("at least 12036 bases, but that's more than the whole genome.")
  expect told(500, 10, Limits { min_product: 12_001, max_product: 12_001 })
    .contains("--min-product is more than the whole genome.")
}

test "tails take up room" {
  limits = Limits { ..short, forward_tail: Tail.read("ACACAC"), reverse_tail: Tail.read("AAAA") }
  expect told(500, 255, limits).contains("at least 301 bases with tails, but --max-product is 300.")
  expect not told(500, 254, limits).contains("a product of at least")
  expect told(500, 1, Limits { ..limits, min_product: 0, max_product: 5 })
    .contains("at least 47 bases with tails, but --max-product is 5.")
}

test "tails can make a band longer than the genome, but only by their own length" {
  ring = circle_of(random_bases(5, 200))
  limits = Limits { min_product: 240, forward_tail: Tail.read("AC".repeat(20)) }
  expect told(20, 50, limits, ring).contains("Pair 1: product of 240 bases with tails")
  expect told(20, 50, Limits { ..limits, min_product: 241 }, ring)
    .contains("--min-product is more than the whole genome.")
}

test "flanks with only A and T fail on temperature" {
  text = told(6100, 100, Limits { max_product: 200 })
  expect text.contains("    549      549  are outside --min-tm to --max-tm")
  expect text.contains("No forward primer meets") and text.contains("No reverse primer meets")
}

test "usable primers that don't fit together" {
  text = told(500, 100, Limits {
    min_product: 170,
    max_product: 170,
    max_tm_difference: 0,
    min_length: 26,
  })

  expect text.contains("No pair meets") and text.contains("Combinations of usable primers")
}

test "ambiguous bases are named as the cause" {
  var bases = copy invented_genome().bases
  plant(edit bases, 3500, List.filled_by(50, i => if i % 10 == 0 { Base.r } else { Base.n }))
  expect told(500, 100, short, circle_of(bases)).contains("That site has ambiguous bases")
}

test "a short list says why it's short" {
  expect told(500, 100, Limits { max_product: 170 }).contains("Any other pair")
  expect not told(500, 100).contains("Any other pair")
}

// The two copies of a repeat, read from the same end. Runs that match alternate with differences of
// up to 100 bases, until each copy has at least `size`.
fn damaged_copies(edit rng: random.Rng, size: Int) -> (List<Base>, List<Base>) {
  longest_run = if rng.chance(0.5) { 30 } else { 900 }
  var one = List<Base>(), other = List<Base>()
  loop {
    run = draw_bases_between(edit rng, 30, longest_run)
    one.append(run)
    other.append(run)
    if min(one.size, other.size) >= size { return (one, other) }
    one.append(draw_bases_between(edit rng, 0, 100))
    other.append(draw_bases_between(edit rng, 0, 100))
  }
}

// Each circle has up to three repeats, one within the next, so they're also the pieces of one
// repeat with long differences. The file begins anywhere.
test "a region is said to be inside the inverted repeat just where one was planted" {
  set_time_limit(120s)
  for seed in 0..200 {
    var rng = random.new(seed)
    var bases = random_bases(1000 + seed, 300)
    var planted = List<Span>()
    for _ in 0..rng.between(1, 3) {
      (one, other) = damaged_copies(edit rng, rng.between(1000, 2000))
      first = Span { start: 150, size: one.size }
      for edit span in planted { span.start += first.end() }
      planted.push(first)
      planted.push(Span { start: first.end() + bases.size, size: other.size })
      before = draw_bases(edit rng, first.start)
      bases = with_copies(one, other, before, between: bases).bases + draw_bases(edit rng, 150)
    }

    cut = rng.below(bases.size)
    ring = rotated(circle_of(bases), cut)
    outcome = picker.pick(Index(ring), Span { start: 0, size: ring.size() }, short, 5)
    expect 2 * outcome.repeats.size == planted.size
    for span in planted {
      start = span.start - cut
      expect repeat_note(ring, Span { start, size: span.size }, short, outcome) is some(note)
        and note.starts_with("Your region lies inside the inverted repeat")
      expect repeat_note(ring, Span { start: start - 50, size: 51 }, short, outcome) is some(note)
        and note.starts_with("Part of your region lies in the inverted repeat")
      expect repeat_note(ring, Span { start: start - 100, size: 50 }, short, outcome) is none
    }
  }
}

// Whether the pair does what the note says that it takes to amplify just `this` copy. `other` is
// the other copy, read from the same end.
fn bears_out(note: Str, pair: pairs.Pair, this: Span, other: [Base]) -> Bool {
  if note.contains("the product has to span all {this.size} of its bases") {
    product = pairs.product(pair.forward, pair.reverse)
    return product.start <= this.start and this.end() <= product.end()
  }

  expect note.contains("one primer has to reach outside it, or bind where the copies differ")
  [pair.forward, pair.reverse].any(primer => {
    (from, to) = (primer.site.span.start - this.start, primer.site.span.end() - this.start)
    from < 0
      or to > other.size
      or (primer.bases != other[from..to]
        and primer.bases != dna.reverse_complement(other[from..to]))
  })
}

// The copies differ at one base of the region. The advice is given for a short product, and is then
// held against the pairs that a long one gets.
test "no pair for one copy of the repeat is easier than the note says" {
  set_time_limit(120s)
  by_product = each(false, true)
  for seed in 0..12 {
    var rng = random.new(seed)
    other = random_bases(seed, rng.between(1000, 1200))
    at = rng.between(300, other.size - 300)
    var one = copy other
    one[at] = dna.complement(one[at])

    // Far from the region, they may also differ by enough for a primer to bind just one.
    if by_product and rng.chance(0.5) { plant(edit one, at + 200, random_bases(100 + seed, 40)) }

    before = spacer(200 + seed, 1506)
    index = Index(with_copies(one, other, before, between: before.reversed()))
    this = Span { start: before.size, size: one.size }
    region = Span { start: this.start + at - rng.below(20), size: 20 }
    near = Limits { max_product: 150, min_length: 22, max_length: 22, by_product }
    refused = picker.pick(index, region, near, 5)
    expect refused.suggestions.is_empty()
    note = report.write(index.genome, region, near, 5, refused)

    far = Limits { ..near, max_product: 1400, reach: if by_product { 1400 } else { none } }
    listed = picker.pick(index, region, far, 5).suggestions
    expect not listed.is_empty()
    for suggestion in listed {
      expect suggestion.same_products.is_empty()
      expect bears_out(note, suggestion.pair, this, other)
    }
  }
}
