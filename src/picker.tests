import ./dna
import ./invented { invented_genome, random_bases, rotated }
import ./suffix_array { SuffixArray, SuffixArrays }

const short = Limits { max_product: 300 }

fn suggest(ring: Genome, start: Int, limits: Limits = short) -> List<Suggestion> {
  pick(Index(ring), Span { start, size: 50 }, limits, 3).suggestions
}

fn ordered(suggestion: Suggestion) -> (Text, Text) {
  (dna.spell(suggestion.pair.forward.bases), dna.spell(suggestion.pair.reverse.bases))
}

fn other_strand(letters: Str) -> Text {
  var text = ""
  for letter in letters.char_list().reversed() {
    text.push_char(match letter {
      'A' => 'T'
      'T' => 'A'
      'C' => 'G'
      else => 'C'
    })
  }

  text
}

test "a PCR on plain text gives a product of the stated length, with the region in it" {
  ring = rotated(invented_genome(), each(0, 520))
  start = each(2600, 11_980)
  laps = dna.spell(ring.bases).repeat(3)
  letters = laps[start + 12_000 - 1000..start + 12_000 + 1000]
  suggestions = suggest(ring, start, Limits { max_product: 600 })
  expect suggestions.size == 3
  for suggestion in suggestions {
    (left, right) = ordered(suggestion)
    from = letters.find_bytes(left) else panic("the forward primer is missing")
    to = letters.find_bytes(other_strand(right)) else panic("the reverse primer is missing")
    expect from + left.size <= 1000 and 1050 <= to
    expect to + right.size - from
      == pairs.product(suggestion.pair.forward, suggestion.pair.reverse).size
  }
}

test "it makes no difference where the file begins" {
  expected = suggest(invented_genome(), 500)
  first = expected[0].pair
  cut = each(first.forward.site.span.start + 5, 525, first.reverse.site.span.start + 5, 8000)
  moved = suggest(rotated(invented_genome(), cut), (500 - cut).floor_mod(12_000))
  expect moved.map(ordered) == expected.map(ordered)
  expect moved.map(it => it.reverse_match.mismatches)
    == expected.map(it => it.reverse_match.mismatches)
}

test "a region deep in any planted repeat gets no pairs" {
  expect suggest(invented_genome(), each(1125, 2125, 3125, 5125, 11_975, 8000, 10_500), Limits {
    max_product: 180,
  }).is_empty()
}

test "a product never laps a small circle" {
  suggestions = suggest(Genome { name: "", bases: random_bases(5, 200) }, 20, Limits {})
  expect not suggestions.is_empty()
  expect suggestions.all(it => pairs.product(it.pair.forward, it.pair.reverse).size <= 200)
}

test "an index that leaves out hits can't make a primer unique" {
  SuffixArrays.build.answer_next(SuffixArray.build("no bases"))
  expect suggest(invented_genome(), 8000, Limits { max_product: 180 }) fails WrongIndex {}
}
