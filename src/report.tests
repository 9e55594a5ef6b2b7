// These tests type random limits into the real command, and compare what it prints, line by line,
// with what the plain picker finds. Spacing is left to the whole reports in testdata/.
import random
import server/scenarios { run_command }
import ./chemistry { Celsius }
import ./invented { draw_bases, draw_bases_between, draw_seed, plant, random_bases }
import ./main
import ./plain { Alignment, Candidate, Couple, Couples, Job, Side }
import ./helpers

// A small circle with a repeat, which may have an N. The limits fall on both sides of their
// defaults.
fn random_job(seed: Int) -> Job {
  var rng = random.new(seed)
  size = rng.between(110, 170)
  var letters = random_bases(seed, size)
  var repeated = copy letters[..rng.between(10, 45)]
  if rng.chance(0.5) { repeated = dna.reverse_complement(repeated) }
  if rng.chance(0.4) { repeated[repeated.size / 2] = :n }
  plant(edit letters, rng.between(45, size), repeated)

  min_length = rng.between(14, 28)
  min_tm = 150 + 15 * min_length + rng.below(60)
  min_product = rng.between(40, 115)
  limits = Limits {
    min_length,
    max_length: min_length + rng.below(3),
    min_tm: Celsius.units(min_tm),
    max_tm: Celsius.units(min_tm + rng.between(20, 160)),
    max_tm_difference: Celsius.units(rng.below(if rng.chance(0.5) { 5 } else { 80 })),
    min_gc: rng.between(20, 42),
    max_gc: rng.between(45, 75),
    min_product,
    max_product: min_product + rng.below(if rng.chance(0.3) { 4 } else { 90 }),
    max_pairing: rng.between(3, 10),
    max_end_pairing: rng.between(1, 7),
    mismatches: rng.below(min_length / 2 - 2),
  }

  first = if rng.chance(0.2) { size - rng.below(5) } else { rng.between(1, size) }
  last = (first - 1 + rng.below(25)) % size + 1
  Job { letters: dna.spell(letters), first, last, limits, count: rng.between(1, 7) }
}

// One of the region's flanks is copied to the far side of the circle, with bases dropped, added and
// changed. Or it's made of a short unit, so that its primers also match just beside themselves.
fn job_with_gaps(seed: Int) -> Job {
  var rng = random.new(-seed)
  job = random_job(seed)
  var letters = helpers.bases(job.letters)
  flank = if rng.chance(0.5) { job.last } else { job.first - 41 + letters.size }
  if rng.chance(0.25) {
    unit = random_bases(-seed, rng.between(2, 30))
    plant(edit letters, flank, damaged(edit rng, List.filled_by(45, i => unit[i % unit.size])))
  } else {
    var other = damaged(edit rng, (letters + letters + letters)[flank..flank + 40])
    if rng.chance(0.5) { other = dna.reverse_complement(other) }
    plant(edit letters, flank + letters.size / 2, other)
  }

  max_product = job.length(job.first, job.last) + job.limits.min_length + rng.between(30, 50)
  Job {
    ..job,
    letters: dna.spell(letters),
    limits: Limits { ..job.limits, min_product: 40, max_product },
  }
}

fn damaged(edit rng: random.Rng, stretch: [dna.Base]) -> List<dna.Base> {
  var letters = copy stretch
  for _ in 0..rng.between(1, 4) {
    (at, base) = (rng.below(letters.size), dna.Base.all[rng.below(4)])
    match rng.below(3) {
      0 => _ = letters.remove(at)
      1 => letters.insert(at, base)
      else => letters[at] = base
    }
  }

  letters
}

// Runs of N, on both sides of 10 long, fall anywhere, and often at the file's ends.
fn job_with_runs(seed: Int) -> Job {
  var rng = random.new(7 * seed)
  job = job_with_gaps(seed)
  var letters = helpers.bases(job.letters)
  for _ in 0..rng.between(1, 3) {
    size = if rng.chance(0.7) { rng.between(8, 11) } else { rng.between(1, 30) }
    start = letters.size - rng.below(if rng.chance(0.3) { size + 1 } else { letters.size })
    plant(edit letters, start, List.filled(size, dna.Base.n))
  }

  // A good primer's closest match runs into one, and ends with a mismatch so that it can't prime.
  if rng.chance(0.4) and job.side("+").usable.min_by(it => it.penalty) is some(primer) {
    var rest = helpers.bases(primer.letters[job.limits.mismatches + 1..])
    rest[rest.size - 1] = dna.complement(rest[rest.size - 1])
    plant(edit letters, job.first + letters.size / 2, List.filled(10, dna.Base.n) + rest)
  }

  Job { ..job, letters: dna.spell(letters) }
}

// The region and its flanks are copied once or twice, to either strand, and may be damaged. The
// circle is larger, and the reach falls on both sides of the distances between the copies.
fn job_with_copies(seed: Int) -> Job {
  var rng = random.new(11 * seed)
  job = random_job(seed)
  region_size = job.length(job.first, job.last)
  max_product = region_size + 2 * job.limits.min_length + rng.between(5, 25)
  var letters = random_bases(seed, rng.between(280, 330))
  start = rng.below(letters.size)
  if rng.chance(0.15) {
    letters[(start + rng.below(region_size)) % letters.size] = :n
  }

  for i in 1..=rng.between(1, 2) {
    from = start + letters.size - rng.between(20, 55)
    var other = copy (letters + letters + letters)[
      from..start + letters.size + region_size + rng.between(20, 55)
    ]
    if rng.chance(0.4) { other = damaged(edit rng, other) }
    if rng.chance(0.5) { other = dna.reverse_complement(other) }
    plant(edit letters, from + i * letters.size / 3, other)
  }

  limits = Limits { ..job.limits, min_product: 0, max_product, mismatches: rng.below(5) }
  last = (start + region_size - 1) % letters.size + 1
  Job { ..job, letters: dna.spell(letters), first: start + 1, last, limits }
}

fn by_product(seed: Int, job: Job) -> Job {
  var rng = random.new(13 * seed)
  reach: Size? = if rng.chance(0.15) { none } else { job.limits.max_product + rng.below(60) }
  Job { ..job, limits: Limits { ..job.limits, by_product: true, reach } }
}

// One tail or both, in mixed case. The limits on the product move by all or part of their length,
// and a tail may be able to pair with a flank.
fn with_tails(seed: Int, job: Job) -> Job {
  var rng = random.new(17 * seed)
  var tails: List<Text> = ["", ""]
  bare = rng.below(4)
  for side in 0..2 {
    if side == bare { continue }
    size = if rng.chance(0.3) { rng.between(36, 40) } else { rng.between(1, 20) }
    var letters = draw_bases(edit rng, size)
    if rng.chance(0.3) {
      from = (job.first - rng.below(40)).floor_mod(job.letters.size)
      stretch = helpers.bases(job.letters.repeat(2)[from..from + min(size, 9)].replace("N", "A"))
      plant(edit letters, 0, dna.reverse_complement(stretch))
    }

    typed = dna.spell(letters)
    cut = rng.below(size + 1)
    tails[side] = typed[..cut] + typed[cut..].lower_ascii()
  }

  added = tails[0].size + tails[1].size
  shift = if rng.chance(0.6) { added } else { rng.below(added) }
  limits = Limits {
    ..job.limits,
    min_product: job.limits.min_product + shift,
    max_product: job.limits.max_product + shift,
  }

  Job { ..job, limits, forward_tail: tails[0], reverse_tail: tails[1] }
}

// Each tail may have a palindrome, and the two may share a stretch on opposite strands. Those are
// about as long as --max-pairing, and lie anywhere in the tails.
fn with_pairing_tails(seed: Int, job: Job) -> Job {
  var rng = random.new(19 * seed)
  most = rng.between(5, 9)
  shared = random_bases(draw_seed(edit rng), if rng.chance(0.5) { most + rng.below(2) } else { 1 })
  var tails = List<Text>()
  for stretch in [shared, dna.reverse_complement(shared)] {
    half =
      random_bases(draw_seed(edit rng), if rng.chance(0.5) { most / 2 + rng.below(2) } else { 0 })
    var parts = [stretch, half + dna.reverse_complement(half), draw_bases_between(edit rng, 0, 3)]
    rng.shuffle(edit parts)
    tails.push(dna.spell(parts[0] + parts[1] + parts[2]))
  }

  limits = Limits {
    ..job.limits,
    max_pairing: most,
    max_product: job.limits.max_product + rng.below(tails[0].size + tails[1].size),
  }

  Job { ..job, limits, forward_tail: tails[0], reverse_tail: tails[1] }
}

fn command_line(job: Job) -> Text {
  limits = job.limits
  var words: List<Text> = [
    "- {job.first}-{job.last} --count {job.count}",
    "--min-length {limits.min_length} --max-length {limits.max_length}",
    "--min-tm {limits.min_tm} --max-tm {limits.max_tm}",
    "--max-tm-difference {limits.max_tm_difference}",
    "--min-gc {limits.min_gc} --max-gc {limits.max_gc}",
    "--min-product {limits.min_product} --max-product {limits.max_product}",
    "--max-pairing {limits.max_pairing} --max-end-pairing {limits.max_end_pairing}",
    "--mismatches {limits.mismatches}",
  ]
  if limits.by_product { words.push("--by-product") }
  if limits.reach is some(reach) { words.push("--reach {reach}") }
  if job.forward_tail != "" { words.push("--forward-tail {job.forward_tail}") }
  if job.reverse_tail != "" { words.push("--reverse-tail {job.reverse_tail}") }
  words.join(" ")
}

// The lines of each paragraph, with one space between words.
fn paragraphs(report: Str) -> List<List<Text>> {
  report.split_text("\n\n").map(part => part.lines().map(line => line.words().list().join(" ")))
}

fn mismatch_count(count: Int) -> Text { "{count} mismatch{if count == 1 { "" } else { "es" }}" }

fn band(job: Job, product: Int) -> Text {
  "{product + job.tails_size()} bases{if job.tails_size() > 0 { " with tails" } else { "" }}"
}

fn tail_or_none(typed: Str) -> Text {
  if typed.is_empty() { "none" } else { typed.lower_ascii() }
}

fn expected_heading(job: Job) -> List<Text> {
  limits = job.limits
  size = job.length(job.first, job.last)
  across = if job.first > job.last { ", across the file's ends" } else { "" }
  var lines: List<Text> = [
    "Genome unnamed, a circle of {job.letters.size} bases",
    "Inverted repeat none of 1000 bases or more",
    "Region {job.first}-{job.last}, {size} base{if size == 1 { "" } else { "s" }}{across}",
    "Primers {limits.min_length}-{limits.max_length} bases, Tm {limits.min_tm}-{limits.max_tm} C, GC {limits.min_gc}-{limits.max_gc}%",
    "Pairs product {limits.min_product}-{limits.max_product} bases, Tm within {limits.max_tm_difference} C",
    "Pairing at most {limits.max_pairing}/{limits.max_end_pairing} base pairs in a row (anywhere/at a 3' end)",
    "Unique no other site on either strand matches within {mismatch_count(limits.mismatches)}, or in all of the last 12 bases; one gap of one base counts as a mismatch",
    "Tm formula {chemistry.formula}",
  ]

  if limits.by_product {
    lines.insert(
      7,
      "Products a primer needn't be unique, but a pair may make no different product of up to {job.reach()} bases",
    )
  }

  if job.tails_size() > 0 {
    lines.insert(
      4,
      "Tails forward {tail_or_none(job.forward_tail)}, reverse {tail_or_none(job.reverse_tail)}",
    )
  }

  named = job.runs_of_n().map(run => "{run.first}-{run.last}").join("; ")
  if not named.is_empty() {
    lines.insert(2, "Runs of N {named} (not searched, and their true lengths may differ)")
  }

  lines
}

fn primer_line(label: Str, primer: Candidate) -> Text {
  "{label} 5'-{primer.ordered()}-3' {primer.place.label()} Tm {primer.tm} C, GC {primer.gc / 10}.{primer.gc % 10}%, self-pairing {primer.pairing.anywhere}/{primer.pairing.at_end}"
    + if primer.is_unique { "" } else { ", not unique" }
}

fn differences_of(other: Alignment) -> Text {
  mismatch_count(other.mismatches) + if other.has_gap { " and a gap" } else { "" }
}

fn closest(others: [Alignment]) -> List<Alignment> {
  least = others.map(other => other.distance()).min()
  others.filter(other => other.distance() == least)
}

// Any of the closest matches may be shown.
fn closest_lines(job: Job, primer: Candidate) -> List<Text> {
  closest(job.elsewhere(primer.place))
    .map(other => "closest unwanted {other.dots} {other.place.label()} {differences_of(other)}")
}

// Returns the pair that the lines show, which has to be one of the best of `left`.
fn check_pair(job: Job, rank: Int, lines: [Text], left: [Couple]) -> Couple {
  expect lines.size >= 5
  shown = left
    .filter(couple => lines[1] == primer_line("Forward", couple.forward))
    .filter(couple => lines[3] == primer_line("Reverse", couple.reverse))
  expect shown.size == 1
  couple = shown[0]
  expect left.all(other => couple.penalty <= other.penalty)
  (first, last) = (couple.forward.place.first, couple.reverse.place.last)
  expect lines[0]
    == "Pair {rank}: product of {band(job, job.length(first, last))} at {first}-{last}, pairing {couple.pairing.anywhere}/{couple.pairing.at_end}, penalty {couple.penalty / 100}.{(couple.penalty % 100).zero_pad(2)}"
  expect closest_lines(job, couple.forward).has(lines[2])
  expect closest_lines(job, couple.reverse).has(lines[4])
  expect lines[5..] == couple.same.map(same => "Same product at {same.first}-{same.last}")
  couple
}

fn check_list(job: Job, shown: [List<Text>], fitting: [Couple]) {
  var left = copy fitting, listed = 0
  while listed < job.count and not left.is_empty() {
    expect listed < shown.size
    above = check_pair(job, listed + 1, shown[listed], left)
    left.retain(couple => (couple.forward.gap - above.forward.gap).abs() >= 10)
    left.retain(couple => (couple.reverse.gap - above.reverse.gap).abs() >= 10)
    listed += 1
  }

  if listed == job.count {
    expect shown.size == listed
  } else {
    expect shown[listed..]
      == [["Any other pair within your limits has a 3' end less than 10 bases from one above."]]
  }
}

fn expected_flaws(job: Job, forward: Side, reverse: Side) -> List<Text> {
  var lines: List<Text> = [
    "Forward Reverse Primer sites within --max-product, by the first limit that they break",
    "{forward.ambiguous} {reverse.ambiguous} have an ambiguous base",
    "{forward.tm} {reverse.tm} are outside --min-tm to --max-tm",
    "{forward.gc} {reverse.gc} are outside --min-gc to --max-gc",
    "{forward.self_pairing} {reverse.self_pairing} pair with themselves (--max-pairing, --max-end-pairing)",
    "{forward.not_unique.size} {reverse.not_unique.size} could bind elsewhere (--mismatches)",
    "{forward.usable.size} {reverse.usable.size} are usable",
  ]
  if job.limits.by_product { _ = lines.remove(5) }
  lines
}

fn expected_misfits(job: Job, couples: Couples) -> List<Text> {
  var lines: List<Text> = [
    "Pairs Combinations of usable primers, by the first limit that they break",
    "{couples.product} make a product outside --min-product to --max-product, or longer than the genome",
    "{couples.tm_difference} differ by more than --max-tm-difference",
    "{couples.pairing} pair with each other (--max-pairing, --max-end-pairing)",
  ]
  if job.limits.by_product {
    lines.push("{couples.different_product.size} also make a different product (--reach)")
  }

  lines
}

// Any of the best pairs may be named, with any of its shortest different products.
fn runners_up(job: Job, ruled_out: [Couple]) -> List<List<Text>> {
  lowest = ruled_out.map(couple => couple.penalty).min()
  var allowed = List<List<Text>>()
  for couple in ruled_out.filter(it => it.penalty == lowest) {
    shortest = couple.different.map(other => job.length(other.first, other.last)).min()
    for other in couple.different {
      size = job.length(other.first, other.last)
      if size != shortest { continue }
      allowed.push([
        "The best of those, at {couple.forward.place.first}-{couple.reverse.place.last}, also makes a different product of {size} bases at {other.first}-{other.last}.",
      ])
    }
  }

  allowed
}

// Each true way to say why a side has no usable primer. Of the places that bind, any of the closest
// may be named.
fn reasons(job: Job, name: Str, side: Side) -> List<List<Text>> {
  nearest = side.not_unique.min_by(primer => primer.gap) else return [
    ["No {name} primer meets the limits on its own bases, so none was searched for elsewhere."],
  ]

  bound = job.elsewhere(nearest.place).filter(other => job.binds(other))
  closest(bound).map(other => {
    var lines: List<Text> = [
      "Every {name} primer that meets your other limits could bind elsewhere.",
      "The nearest, at {nearest.place.label()}, also matches {other.place.label()} with {differences_of(other)}.",
    ]
    if other.mismatches > 0 and other.is_anchored() {
      lines.push("Its last 12 bases match there, which is enough to prime.")
    }

    if other.is_ambiguous {
      lines.push(
        "That site has ambiguous bases, which count as matching whatever they may stand for."
      )
    }

    lines
  })
}

// A line for each way that the tails alone break --max-pairing.
fn expected_clashes(job: Job) -> List<Text> {
  (forward, reverse, most) = (job.forward_tail, job.reverse_tail, job.limits.max_pairing)
  runs = [
    ("The forward tail pairs with itself", plain.longest_run(forward, forward)),
    ("The reverse tail pairs with itself", plain.longest_run(reverse, reverse)),
    ("The two tails pair with each other", plain.longest_run(forward, reverse)),
  ]
  runs
    .filter(((_, run)) => run > most)
    .map(((what, run)) => "{what} in a run of {run}, but --max-pairing is {most}.")
}

fn check_explanation(
  job: Job,
  shown: [List<Text>],
  forward: Side,
  reverse: Side,
  couples: Couples,
) {
  verdict: Text = "No pair meets your limits, and none of them was loosened."
  if job.limits.min_product > job.letters.size + job.tails_size() {
    expect shown == [[verdict, "--min-product is more than the whole genome."]]
    return
  }

  shortest = job.length(job.first, job.last) + 2 * job.limits.min_length
  if shortest + job.tails_size() > job.limits.max_product {
    var lines: List<Text> = [
      verdict,
      "Your region and two primers of {job.limits.min_length} bases make a product of at least {band(job, shortest)}, but --max-product is {job.limits.max_product}.",
    ]
    if job.first > job.last {
      lines.push(
        "The region runs across the file's ends. If you didn't mean that, put its lower position first."
      )
    }

    expect shown == [lines]
    return
  }

  clashes = expected_clashes(job)
  if not clashes.is_empty() {
    expect shown == [[verdict] + clashes]
    return
  }

  expect shown[..2] == [[verdict], expected_flaws(job, forward, reverse)]
  bare = [("forward", forward), ("reverse", reverse)].filter(((_, side)) => side.usable.is_empty())
  var endings = bare.map(((name, side)) => reasons(job, name, side))
  if bare.is_empty() { endings.push([expected_misfits(job, couples)]) }
  if not couples.different_product.is_empty() {
    endings.push(runners_up(job, couples.different_product))
  }

  if forward.not_unique.size + reverse.not_unique.size > 0 {
    endings.push([
      ["With --by-product, a primer may bind elsewhere if its pair makes no different product."],
    ])
  }

  expect shown.size == 2 + endings.size
  for i, allowed in endings { expect allowed.has(shown[2 + i]) }
}

// Returns the report.
fn check_run(job: Job) -> Text {
  result = run_command(command_line(job), input: job.letters)
  shown = paragraphs(result.stdout)
  expect result.stderr == ""
  expect shown[0] == expected_heading(job)
  (forward, reverse) = (job.side("+"), job.side("-"))
  couples = job.couples(forward.usable, reverse.usable)
  if couples.fitting.is_empty() {
    expect result.exit_code == 1
    check_explanation(job, shown[1..], forward, reverse, couples)
  } else {
    expect result.exit_code == 0
    check_list(job, shown[1..], couples.fitting)
  }

  result.stdout
}

// The jobs have to be varied enough for several reports to have each of the phrases.
fn check_runs(jobs: [Job], phrases: [Str]) {
  scenarios.run(main.main, autostart: false, () => {
    reports = jobs.map(job => check_run(job))
    rare = phrases.filter(phrase => reports.count(report => report.contains(phrase)) < 3)
    expect rare.is_empty()
  })
}

test "the report is the plain picker's, whatever limits are typed" with scenarios {
  set_time_limit(120s)
  check_runs(List.filled_by(300, seed => random_job(seed)), [
    "Pair 1",
    "Pair 3",
    "Any other pair",
    "No pair",
    "across the file's ends",
    "but --max-product is",
    "lower position first",
    "Combinations of",
    "No forward primer",
    "No reverse primer",
    "Every forward primer",
    "Every reverse primer",
    "Its last 12 bases",
    "With --by-product",
    "That site has ambiguous",
  ])
}

test "the report is the plain picker's, wherever a copy gains or loses bases" with scenarios {
  set_time_limit(120s)
  check_runs(List.filled_by(200, seed => job_with_gaps(1000 + seed)), [
    "Pair 1",
    "mismatches and a gap\n",
    "with 0 mismatches and a gap.",
    "with 1 mismatch and a gap.",
  ])
}

test "the report is the plain picker's, wherever there are runs of N" with scenarios {
  set_time_limit(120s)
  check_runs(List.filled_by(200, seed => job_with_runs(2000 + seed)), [
    "Pair 1",
    "Runs of N",
    "N.",
    "That site has ambiguous",
  ])
}

test "by product, the report is the plain picker's, wherever the region is copied" with scenarios {
  set_time_limit(120s)
  check_runs(List.filled_by(200, seed => by_product(seed, job_with_copies(3000 + seed))), [
    "Pair 2",
    ", not unique",
    "Same product at",
    "The best of those",
    "up to 3000 bases",
    "across the file's ends",
  ])
}

test "by product, the report is the plain picker's, among gaps and runs of N" with scenarios {
  set_time_limit(120s)
  check_runs(List.filled_by(150, seed => by_product(seed, job_with_runs(4000 + seed))), [
    ", not unique",
    "The best of those",
    "No forward primer",
    "Runs of N",
  ])
}

test "with tails, the report is the plain picker's" with scenarios {
  set_time_limit(120s)
  check_runs(List.filled_by(200, seed => with_tails(seed, random_job(5000 + seed))), [
    "Pair 2",
    "forward none",
    "reverse none",
    "with tails, but --max-product is",
    "Combinations of",
    "No forward primer",
    "Every forward primer",
  ])
}

test "with tails and by product, the report is the plain picker's" with scenarios {
  set_time_limit(120s)
  jobs =
    List.filled_by(100, seed => by_product(seed, with_tails(seed, job_with_copies(6000 + seed))))
  check_runs(jobs, ["Pair 1", ", not unique", "Same product at", "The best of those"])
}

test "the tails get the blame just when they alone break --max-pairing" with scenarios {
  set_time_limit(120s)
  check_runs(List.filled_by(150, seed => with_pairing_tails(seed, random_job(7000 + seed))), [
    "Pair 1",
    "The forward tail pairs",
    "The reverse tail pairs",
    "The two tails pair",
    "with tails, but --max-product is",
    "are usable",
  ])
}
