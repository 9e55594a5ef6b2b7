// Words an outcome for the user.
import unicode
import ./binding { Match, anchor_size }
import ./chemistry { Pairing }
import ./dna
import ./explain
import ./genome { Genome, Site, Span }
import ./inverted_repeat { InvertedRepeat }
import ./limits { Limits }
import ./n_runs
import ./pairs
import ./picker { Outcome, Suggestion, Uniqueness }
import ./primers { Primer }
import ./ranking
import ./tail { Tail }

const no_more = "Any other pair within your limits has a 3' end less than {ranking.spacing} bases from one above.\n"

pub fn write(genome: Genome, region: Span, limits: Limits, count: Int, outcome: Outcome) -> Text {
  proved require region.size > 0, every repeat in outcome.repeats { repeat.fits(genome) }
  proved require every suggestion in outcome.suggestions {
    picker.is_right(suggestion, genome, region, limits)
  }

  // It has the heading, any note on the repeat, and then the findings, with nothing else.
  spec top = heading(genome, region, limits, outcome.repeats)
  spec rest = findings(genome, region, limits, count, outcome)
  claim result == match explain.repeat_note(genome, region, limits, outcome) {
    some(note) => ([top, note] + rest).join("\n")
    none => ([top] + rest).join("\n")
  }

  var sections: List<Text> = [heading(genome, region, limits, outcome.repeats)]
  if explain.repeat_note(genome, region, limits, outcome) is some(note) { sections.push(note) }
  sections.append(findings(genome, region, limits, count, outcome))
  sections.join("\n")
}

// A section for each pair, and one that explains an empty or a short list.
fn findings(
  genome: Genome,
  region: Span,
  limits: Limits,
  count: Int,
  outcome: Outcome,
) -> List<Text> {
  proved require every suggestion in outcome.suggestions {
    picker.is_right(suggestion, genome, region, limits)
  }

  spec listed = outcome.suggestions.size
  claim result.size == listed + if listed == 0 or listed < count { 1 } else { 0 }
  claim every i, suggestion in outcome.suggestions {
    result[i] == describe(genome, limits, i + 1, suggestion)
  }

  claim if 0 < listed < count { result[listed] == no_more }

  // "No pair" is said just when nothing was suggested.
  claim every section in result {
    section.starts_with("No pair meets your limits") == (listed == 0)
  }

  if outcome.suggestions.is_empty() {
    return [explain.why_no_pair(genome, region, limits, outcome)]
  }

  var sections = List<Text>()
  for index, suggestion in outcome.suggestions {
    sections.push(describe(genome, limits, index + 1, suggestion))
  }

  if outcome.suggestions.size < count { sections.push(no_more) }
  sections
}

// Every report states the limits and the formula, so that it can go in a lab book as it is.
fn heading(genome: Genome, region: Span, limits: Limits, repeats: [InvertedRepeat]) -> Text {
  unicode.format_table(heading_rows(genome, region, limits, repeats), [])
}

fn heading_rows(
  genome: Genome,
  region: Span,
  limits: Limits,
  repeats: [InvertedRepeat],
) -> List<List<Text>> {
  claim if genome.bases.any(base => base.options == 0) {
    result[2][0] == "Runs of N" and result[2][1] == runs_of_n(genome)
  }

  copies: Text = if repeats.is_empty() {
    "none of {inverted_repeat.shortest_repeat} bases or more"
  } else {
    repeats.map(repeat => repeat.coordinates(genome)).join("; ")
  }

  across = if region.end() > genome.size() { ", across the file's ends" } else { "" }

  var rows = List<List<Text>>()
  rows.push(["Genome", "{genome.name}, a circle of {bases(genome.size())}"])
  rows.push(["Inverted repeat", copies])
  if runs_of_n(genome) is some(warning) { rows.push(["Runs of N", warning]) }
  rows.push(["Region", "{genome.coordinates(region)}, {bases(region.size)}{across}"])
  rows.push(["Primers", primer_limits(limits)])
  if limits.tails_size() > 0 { rows.push(["Tails", tails(limits)]) }
  rows.push(["Pairs", pair_limits(limits)])
  rows.push(["Pairing", pairing_limits(limits)])
  rows.push(["Unique", uniqueness_rule(limits)])
  if limits.by_product { rows.push(["Products", product_rule(limits)]) }
  rows.push(["Tm formula", chemistry.formula])
  rows
}

fn primer_limits(limits: Limits) -> Text {
  "{limits.min_length}-{limits.max_length} bases, Tm {limits.min_tm}-{limits.max_tm} C, GC {limits.min_gc}-{limits.max_gc}%"
}

fn tails(limits: Limits) -> Text {
  "forward {limits.forward_tail?.text() else "none"}, reverse {limits.reverse_tail?.text() else "none"}"
}

fn pair_limits(limits: Limits) -> Text {
  "product {limits.min_product}-{limits.max_product} bases, Tm within {limits.max_tm_difference} C"
}

fn pairing_limits(limits: Limits) -> Text {
  "at most {limits.max_pairing}/{limits.max_end_pairing} base pairs in a row (anywhere/at a 3' end)"
}

fn uniqueness_rule(limits: Limits) -> Text {
  tolerated = limits.mismatches.with_noun("mismatch", "mismatches")
  "no other site on either strand matches within {tolerated}, or in all of the last {anchor_size} bases; one gap of one base counts as a mismatch"
}

fn product_rule(limits: Limits) -> Text {
  "a primer needn't be unique, but a pair may make no different product of up to {bases(limits.product_reach())}"
}

fn runs_of_n(genome: Genome) -> Text? {
  // Each base that matches nothing is in a run that's named.
  claim every position, base in genome.bases {
    if base.options == 0 {
      result is some(warning) and any run in n_runs.find(genome) {
        genome.covers(run, position) and warning.contains(genome.coordinates(run))
      }
    }
  }

  found = n_runs.find(genome)
  if found.is_empty() { return none }
  found.map(run => genome.coordinates(run)).join("; ")
    + " (not searched, and their true lengths may differ)"
}

fn bases(count: Int) -> Text {
  if count == 1 { "1 base" } else { "{count} bases" }
}

fn runs(pairing: Pairing) -> Text { "{pairing.anywhere}/{pairing.at_end}" }

// The primer is the genome's at its site, and `closest` is a true account of another place.
spec fn is_about(genome: Genome, primer: Primer, closest: Match) -> Bool {
  primer.bases == genome.bases_at(primer.site)
    and binding.is_unwanted(genome, primer.bases, primer.site, closest)
}

// What to order for a site: the file's letters, or on the minus strand their complements backward.
spec fn letters_to_order(genome: Genome, site: Site) -> [u8] {
  in_file = range_list(site.span.start, site.span.start + site.span.size)
    .map(position => genome.bases[position.floor_mod(genome.bases.size)])
  match site.strand {
    :plus => in_file.map(base => base.letter)
    :minus => in_file.reversed().map(base => dna.complement(base).letter)
  }
}

// What to order in front of that: each of the tail's letters in turn, in lower case.
spec fn tail_to_order(tail: Tail?) -> [u8] {
  match tail {
    some(given) => given.bases.map(base => base.letter.lower_ascii())
    none => []
  }
}

// What's shown of another site in one column: a dot if it matches the primer there, and otherwise
// its own base. That's `-` if it has none, and in lower case if the primer has none.
spec fn mark_at(genome: Genome, primer: [dna.Base], other: Match, column: Int) -> u8 {
  letters = letters_to_order(genome, other.site)
  size = other.site.span.size
  if other.gap is some(skipped) and column == skipped {
    return if size < primer.size { '-' } else { letters[column].lower_ascii() }
  }

  pair = if other.gap is some(skipped) and column > skipped { column - 1 } else { column }
  if binding.matches_at(genome, primer, other.site, other.gap, pair) { return '.' }
  letters[binding.paired_offset(size, primer.size, other.gap, pair)]
}

fn describe(genome: Genome, limits: Limits, rank: Int, suggestion: Suggestion) -> Text {
  proved require is_about(genome, suggestion.pair.forward, suggestion.forward.closest)
  proved require is_about(genome, suggestion.pair.reverse, suggestion.reverse.closest)
  proved require suggestion.pair.forward.site.span.start + 1
    < suggestion.pair.reverse.site.span.start

  // The product runs from the forward primer's 5' end to the reverse primer's, and the tails add
  // to its size.
  spec added = limits.tails_size()
  spec shown = suggestion.pair
  spec first = shown.forward.site.span.start
  spec last = shown.reverse.site.span.start + shown.reverse.site.span.size - 1
  claim result.starts_with("Pair ")
  claim result
    == "Pair {rank}: product of {last - first + 1 + added} bases{if added > 0 { " with tails" } else { "" }} at {genome.number(first)}-{genome.number(last)}, pairing {shown.pairing.anywhere}/{shown.pairing.at_end}, penalty {shown.penalty}\n"
      + unicode.format_table(
        primer_rows(genome, "Forward", limits.forward_tail, shown.forward, suggestion.forward)
          + primer_rows(genome, "Reverse", limits.reverse_tail, shown.reverse, suggestion.reverse),
        [],
      )
      + suggestion.same_products
        .map(same => "  Same product at {genome.coordinates(same)}\n")
        .join("")

  pair = suggestion.pair
  product = pairs.product(pair.forward, pair.reverse)
  rows = primer_rows(genome, "Forward", limits.forward_tail, pair.forward, suggestion.forward)
    + primer_rows(genome, "Reverse", limits.reverse_tail, pair.reverse, suggestion.reverse)
  "Pair {rank}: product of {explain.band(product.size, limits)} at {genome.coordinates(product)}, pairing {runs(pair.pairing)}, penalty {pair.penalty}\n"
    + unicode.format_table(rows, [])
    + suggestion.same_products
      .map(same => "  Same product at {genome.coordinates(same)}\n")
      .join("")
}

fn primer_rows(
  genome: Genome,
  label: Str,
  tail: Tail?,
  primer: Primer,
  found: Uniqueness,
) -> List<List<Text>> {
  proved require is_about(genome, primer, found.closest)
  claim result.size == 2 and result[0].size == 4 and result[1].size == 4
  claim result[0][0] == "  " + label
  claim result[0][1] == "5'-" + tail_to_order(tail) + letters_to_order(genome, primer.site) + "-3'"
  claim result[0][2] == genome.place(primer.site)
  claim result[0][3].ends_with(", not unique") == not found.is_unique

  // The second row has the other site's dots, its place, and its true number of mismatches.
  spec closest = found.closest
  spec columns = max(primer.bases.size, closest.site.span.size)
  spec indent = 3 + tail_to_order(tail).size
  claim result[1][1].size == indent + columns and every column in 0..columns {
    result[1][1][indent + column] == mark_at(genome, primer.bases, closest, column)
  }

  claim result[1][2] == genome.place(closest.site)

  spec count = binding.mismatches_at(genome, primer.bases, closest.site, closest.gap)
  claim result[1][3].starts_with(decimal_with_commas(count) + " mismatch")
  claim result[1][3].ends_with(" and a gap") == (closest.gap is not none)

  front = tail?.text() else ""
  remark = if found.is_unique { "" } else { ", not unique" }
  [
    [
      "  {label}",
      "5'-{front}{dna.spell(primer.bases)}-3'",
      genome.place(primer.site),
      "Tm {primer.tm} C, GC {primers.gc_percent(primer.bases)}%, self-pairing {runs(primer.pairing)}{remark}",
    ],
    [
      "    closest unwanted",
      "   {" ".repeat(front.size)}{marks(genome, primer.bases, found.closest)}",
      genome.place(found.closest.site),
      found.closest.differences(),
    ],
  ]
}

// A base that the other site lacks is shown as `-`, and an extra one in lower case.
fn marks(genome: Genome, primer: [dna.Base], closest: Match) -> Text {
  proved require binding.lines_up(primer, closest.site, closest.gap)
  claim result.size == max(primer.size, closest.site.span.size)
  claim every column in 0..result.size {
    result[column] == mark_at(genome, primer, closest, column)
  }

  other = genome.bases_at(closest.site)
  prove letters_to_order(genome, closest.site).size == other.size
    and every i in 0..other.size { letters_to_order(genome, closest.site)[i] == other[i].letter }
  prove every pair in 0..min(primer.size, other.size) {
    binding.matches_at(genome, primer, closest.site, closest.gap, pair) == dna.may_match(
      primer[binding.paired_offset(primer.size, other.size, closest.gap, pair)],
      other[binding.paired_offset(other.size, primer.size, closest.gap, pair)],
    )
  }

  at = closest.gap else return dots(primer, other)
  before = dots(primer[..at], other[..at])
  if other.size < primer.size { return before + "-" + dots(primer[at + 1..], other[at..]) }
  before + dna.spell([other[at]]).lower_ascii() + dots(primer[at..], other[at + 1..])
}

// The other site with a dot for each base that matches, so that it can't be mistaken for a primer.
fn dots(primer: [dna.Base], other: [dna.Base]) -> Text {
  claim result.size == other.size and every i in 0..other.size {
    result[i] == if dna.may_match(primer[i], other[i]) { '.' } else { other[i].letter }
  }

  var text = ""
  for i, base in other {
    text.push_char(if dna.may_match(primer[i], base) { '.' } else { Char(base.letter) })
  }

  text
}
