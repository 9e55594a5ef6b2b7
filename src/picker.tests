import ./dna
import ./helpers { circle_of }
import ./invented { invented_genome, plant, random_bases, rotated }
import ./suffix_array { SuffixArray, SuffixArrays }

const short = Limits { max_product: 300 }

fn suggest(ring: Genome, start: Int, limits: Limits = short) -> List<Suggestion> {
  pick(Index(ring), Span { start, size: 50 }, limits, 3).suggestions
}

fn ordered(suggestion: Suggestion) -> (Text, Text) {
  (dna.spell(suggestion.pair.forward.bases), dna.spell(suggestion.pair.reverse.bases))
}

fn other_strand(letters: Str) -> Text {
  var text = ""
  for letter in letters.char_list().reversed() {
    text.push_char(match letter {
      'A' => 'T'
      'T' => 'A'
      'C' => 'G'
      else => 'C'
    })
  }

  text
}

test "a PCR on plain text gives a product of the stated length, with the region in it" {
  ring = rotated(invented_genome(), each(0, 520))
  start = each(2600, 11_980)
  laps = dna.spell(ring.bases).repeat(3)
  letters = laps[start + 12_000 - 1000..start + 12_000 + 1000]
  suggestions = suggest(ring, start, Limits { max_product: 600 })
  expect suggestions.size == 3
  for suggestion in suggestions {
    (left, right) = ordered(suggestion)
    from = letters.find_bytes(left) else panic("the forward primer is missing")
    to = letters.find_bytes(other_strand(right)) else panic("the reverse primer is missing")
    expect from + left.size <= 1000 and 1050 <= to
    expect to + right.size - from
      == pairs.product(suggestion.pair.forward, suggestion.pair.reverse).size
  }
}

test "it makes no difference where the file begins" {
  expected = suggest(invented_genome(), 500)
  first = expected[0].pair
  cut = each(first.forward.site.span.start + 5, 525, first.reverse.site.span.start + 5, 8000)
  moved = suggest(rotated(invented_genome(), cut), (500 - cut).floor_mod(12_000))
  expect moved.map(ordered) == expected.map(ordered)
  expect moved.map(it => it.reverse.closest.mismatches)
    == expected.map(it => it.reverse.closest.mismatches)
}

test "a region deep in any planted repeat gets no pairs" {
  expect suggest(invented_genome(), each(1125, 2125, 3125, 5125, 11_975, 8000, 10_500), Limits {
    max_product: 180,
  }).is_empty()
}

test "a product never laps a small circle" {
  suggestions = suggest(circle_of(random_bases(5, 200)), 20, Limits {})
  expect not suggestions.is_empty()
  expect suggestions.all(it => pairs.product(it.pair.forward, it.pair.reverse).size <= 200)
}

test "an index that leaves out hits can't make a primer unique" {
  SuffixArrays.build.answer_next(SuffixArray.build("no bases"))
  expect suggest(invented_genome(), 8000, Limits { max_product: 180 }) fails WrongIndex {}
}

const by_product = Limits { max_product: 180, by_product: true, reach: 1000 }

test "by product, a region in the inverted repeat gets pairs that amplify both copies" {
  suggestions = suggest(invented_genome(), 8000, by_product)
  expect not suggestions.is_empty()
  for suggestion in suggestions {
    own = pairs.product(suggestion.pair.forward, suggestion.pair.reverse)
    expect suggestion.same_products == [Span { ..own, start: 18_500 - own.end() }]
    expect not suggestion.forward.is_unique and not suggestion.reverse.is_unique
  }
}

test "by product, a primer that faces its mirror image within the reach is ruled out" {
  expect suggest(invented_genome(), 8000, Limits { ..by_product, reach: none }).is_empty()
}

test "by product, a region with no repeats gets the pairs that it did" {
  expect suggest(invented_genome(), 500, by_product)
    == suggest(invented_genome(), 500, Limits { max_product: 180 })
}

// The copies of the inverted repeat differ in the region at 8000.
fn differing_copies() -> Genome {
  var ring = invented_genome()
  ring.bases[8020] = complement(ring.bases[8020])
  ring
}

test "by product, copies that differ in the region rule out every pair" {
  outcome = pick(Index(differing_copies()), Span { start: 8000, size: 50 }, by_product, 3)
  expect outcome.suggestions.is_empty() and outcome.misfits.different_product > 0
  pair = outcome.misfits.runner_up else panic("no runner-up")
  own = pairs.product(pair.forward, pair.reverse)
  expect outcome.different_product == Span { ..own, start: 18_500 - own.end() }
}

test "an index that leaves out hits can't hide a product, or that a primer isn't unique" {
  expected = suggest(invented_genome(), 8000, by_product)
  SuffixArrays.build.answer_next(SuffixArray.build("no bases"))
  expect suggest(invented_genome(), 8000, by_product) == expected
  SuffixArrays.build.answer_next(SuffixArray.build("no bases"))
  expect suggest(differing_copies(), 8000, by_product) fails WrongIndex {}
}

test "the closest match is kept, though the primer can only bind at one that's less close" {
  var ring = invented_genome()
  primer = suggest(ring, 500, by_product)[0].pair.forward
  size = primer.bases.size
  plant(
    edit ring.bases,
    5500,
    primer.bases[..size - 12].map(complement) + primer.bases[size - 12..],
  )
  plant(
    edit ring.bases,
    5600,
    primer.bases[..size - 5]
      + primer.bases[size - 5..size - 1].map(complement)
      + [primer.bases[size - 1]],
  )
  found = uniqueness(ring, primer, by_product)
  expect not found.is_unique and found.closest.site.span.start == 5600
  expect not found.closest.could_bind(3)
}
