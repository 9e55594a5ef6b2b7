// Says why there are no pairs, and what the inverted repeat has to do with a region.
import unicode
import ./binding
import ./genome { Genome, Span }
import ./inverted_repeat { InvertedRepeat }
import ./limits { Limits }
import ./pairs
import ./picker { Outcome }
import ./primers { Flank, Flaw }

// It's none if the region is clear of every repeat.
pub fn repeat_note(genome: Genome, region: Span, limits: Limits, outcome: Outcome) -> Text? {
  proved require region.size > 0, every repeat in outcome.repeats { repeat.fits(genome) }
  claim (result is not none) == any repeat in outcome.repeats { repeat.has_any(genome, region) }

  // It says "inside" just when one copy has all of the region.
  claim if result is some(note) {
    note.starts_with(
      if any repeat in outcome.repeats { repeat.has_all(genome, region) } {
        "Your region lies inside the inverted repeat"
      } else {
        "Part of your region lies in the inverted repeat"
      }
    )
  }

  if outcome.repeats.first_where(it => it.placement(genome, region) == :inside) is some(repeat) {
    var lines: List<Text> = [
      "Your region lies inside the inverted repeat ({repeat.coordinates(genome)}).",
      "Except where the copies differ, the genome has it twice, and a primer within the repeat binds both.",
    ]
    if outcome.suggestions.is_empty() and limits.by_product {
      lines.push(
        "To amplify just this copy, one primer has to reach outside it, or bind where the copies differ."
      )
    } else if outcome.suggestions.is_empty() {
      lines.push(
        "To amplify just this copy from outside, the product has to span all {enclosing_size(genome, repeat, region)} of its bases."
      )
    } else if outcome.suggestions.all(it => it.forward.is_unique and it.reverse.is_unique) {
      lines.push(
        "The primers below are unique all the same, but one that spans a small insertion or deletion may still bind both."
      )
    }

    return paragraph(lines)
  }

  repeat = try outcome.repeats.first_where(it => it.placement(genome, region) == :partly_inside)
  paragraph([
    "Part of your region lies in the inverted repeat ({repeat.coordinates(genome)}).",
    "A primer within the repeat binds both copies, unless they differ there.",
  ])
}

fn enclosing_size(genome: Genome, repeat: InvertedRepeat, region: Span) -> Size {
  proved require region.size > 0, repeat.fits(genome), repeat.has_all(genome, region)
  claim [repeat.first, repeat.second].any(
    span => genome.covers_all(span, region) and result == span.size
  )

  if genome.encloses(repeat.first, region) { repeat.first.size } else { repeat.second.size }
}

fn paragraph(lines: [Text]) -> Text { lines.join("\n") + "\n" }

// The limits allow a product that holds the region, two of the shortest primers and the tails.
spec fn has_room(genome: Genome, region: Span, limits: Limits) -> Bool {
  whole_circle_band = genome.bases.size + limits.tails_size()
  limits.min_product <= whole_circle_band
    and region.size + 2 * limits.min_length + limits.tails_size()
      <= min(limits.max_product, whole_circle_band)
}

const verdict = "No pair meets your limits, and none of them was loosened.\n"

pub fn why_no_pair(genome: Genome, region: Span, limits: Limits, outcome: Outcome) -> Text {
  claim result.starts_with("No pair meets your limits")

  // The tails are named just when they alone break --max-pairing, and there's room for a product.
  spec runs = [
    limits.tail_run(:plus, :plus),
    limits.tail_run(:minus, :minus),
    limits.tail_run(:plus, :minus),
  ]
  claim result.starts_with(verdict + "The ")
    == (has_room(genome, region, limits) and any run in runs { run > limits.max_pairing })

  if lack_of_room(genome, region, limits) is some(reason) { return verdict + reason }
  clashes = tail_clash("The forward tail pairs with itself", limits.tail_run(:plus, :plus), limits)
    + tail_clash("The reverse tail pairs with itself", limits.tail_run(:minus, :minus), limits)
    + tail_clash("The two tails pair with each other", limits.tail_run(:plus, :minus), limits)
  if not clashes.is_empty() { return verdict + clashes }

  var sections: List<Text> = [flaw_table(outcome, limits)]
  for (side, flank) in [("forward", outcome.forward), ("reverse", outcome.reverse)] {
    if flank.usable.is_empty() {
      sections.push(why_no_primer(genome, side, flank, outcome.repeats))
    }
  }

  if not outcome.forward.usable.is_empty() and not outcome.reverse.usable.is_empty() {
    sections.push(misfit_table(outcome, limits))
  }

  if outcome.misfits.runner_up is some(pair) and outcome.different_product is some(other) {
    own = pairs.product(pair.forward, pair.reverse)
    sections.push(
      "The best of those, at {genome.coordinates(own)}, also makes a different product of {other.size} bases at {genome.coordinates(other)}.\n"
    )
  }

  if outcome.forward.flaws.has(:not_unique) or outcome.reverse.flaws.has(:not_unique) {
    sections.push(
      "With --by-product, a primer may bind elsewhere if its pair makes no different product.\n"
    )
  }

  verdict + "\n" + sections.join("\n")
}

// The size of the band, for a product whose genome part has that many bases.
pub fn band(genome_part: Int, limits: Limits) -> Text {
  added = limits.tails_size()
  if added == 0 { "{genome_part} bases" } else { "{genome_part + added} bases with tails" }
}

fn lack_of_room(genome: Genome, region: Span, limits: Limits) -> Text? {
  claim (result is none) == has_room(genome, region, limits)

  genome_part = limits.genome_part(genome)
  if genome_part.shortest > genome.size() {
    return "--min-product is more than the whole genome.\n"
  }

  needed = region.size + 2 * limits.min_length
  if needed <= genome_part.longest { return none }

  obstacle: Text = if needed > genome.size() {
    "that's more than the whole genome"
  } else {
    "--max-product is {limits.max_product}"
  }

  var lines: List<Text> = [
    "Your region and two primers of {limits.min_length} bases make a product of at least {band(needed, limits)}, but {obstacle}.",
  ]
  if region.end() > genome.size() {
    lines.push(
      "The region runs across the file's ends. If you didn't mean that, put its lower position first."
    )
  }

  paragraph(lines)
}

// It's empty if the run is allowed.
fn tail_clash(what: Str, run: Size, limits: Limits) -> Text {
  if run <= limits.max_pairing { return "" }
  "{what} in a run of {run}, but --max-pairing is {limits.max_pairing}.\n"
}

table flaw_label(flaw: Flaw) -> Str {
  :ambiguous    => "have an ambiguous base"
  :tm           => "are outside --min-tm to --max-tm"
  :gc           => "are outside --min-gc to --max-gc"
  :self_pairing => "pair with themselves (--max-pairing, --max-end-pairing)"
  :not_unique   => "could bind elsewhere (--mismatches)"
}

fn flaw_table(outcome: Outcome, limits: Limits) -> Text {
  flanks = [outcome.forward, outcome.reverse]
  var rows: List<List<Text>> = [
    ["Forward", "Reverse", "Primer sites within --max-product, by the first limit that they break"],
  ]
  for flaw in Flaw.all {
    if flaw == :not_unique and limits.by_product { continue }
    rows.push(flanks.map(flank => "{flank.flaws.get(flaw) else 0}") + [Text(flaw_label(flaw))])
  }

  rows.push(flanks.map(flank => "{flank.usable.size}") + ["are usable"])
  unicode.format_table(rows, [:right, :right])
}

fn why_no_primer(genome: Genome, side: Str, flank: Flank, repeats: [InvertedRepeat]) -> Text {
  (primer, other) = flank.nearest_not_unique
    else return "No {side} primer meets the limits on its own bases, so none was searched for elsewhere.\n"

  site = other.site
  var lines: List<Text> = [
    "Every {side} primer that meets your other limits could bind elsewhere.",
    "The nearest, at {genome.place(primer.site)}, also matches {genome.place(site)} with {other.differences()}.",
  ]

  if other.mismatches > 0 and other.is_anchored {
    lines.push("Its last {binding.anchor_size} bases match there, which is enough to prime.")
  }

  if repeats.any(repeat => repeat.placement(genome, site.span) != :outside) {
    lines.push("That match is in the inverted repeat.")
  }

  if genome.bases_at(site).any(base => base.is_ambiguous()) {
    lines.push(
      "That site has ambiguous bases, which count as matching whatever they may stand for."
    )
  }

  paragraph(lines)
}

fn misfit_table(outcome: Outcome, limits: Limits) -> Text {
  misfits = outcome.misfits
  var rows: List<List<Text>> = [
    ["Pairs", "Combinations of usable primers, by the first limit that they break"],
    [
      "{misfits.product}",
      "make a product outside --min-product to --max-product, or longer than the genome",
    ],
    ["{misfits.tm_difference}", "differ by more than --max-tm-difference"],
    ["{misfits.pairing}", "pair with each other (--max-pairing, --max-end-pairing)"],
  ]

  if limits.by_product {
    rows.push(["{misfits.different_product}", "also make a different product (--reach)"])
  }

  unicode.format_table(rows, [:right])
}
