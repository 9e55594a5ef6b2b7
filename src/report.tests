// These tests type random limits into the real command, and compare what it prints, line by line,
// with what the plain picker finds. Spacing is left to the whole reports in testdata/.
import random
import server/scenarios { run_command }
import ./chemistry { Celsius }
import ./invented { plant, random_bases }
import ./main
import ./plain { Candidate, Couple, Job }

// A small circle with a repeat and perhaps an N. Each limit falls on either side of its default.
fn random_job(seed: Int) -> Job {
  var rng = random.new(seed)
  size = rng.between(110, 170)
  var letters = random_bases(seed, size)
  repeated = copy letters[..rng.between(10, 30)]
  plant(
    edit letters,
    rng.between(30, size),
    if rng.chance(0.5) { dna.reverse_complement(repeated) } else { repeated },
  )

  if rng.chance(0.3) { letters[rng.below(size)] = :n }
  min_length = rng.between(14, 28)
  min_tm = 150 + 15 * min_length + rng.below(60)
  min_product = rng.between(40, 115)
  limits = Limits {
    min_length,
    max_length: min_length + rng.below(3),
    min_tm: Celsius.units(min_tm),
    max_tm: Celsius.units(min_tm + rng.between(20, 160)),
    max_tm_difference: Celsius.units(rng.below(if rng.chance(0.5) { 5 } else { 80 })),
    min_gc: rng.between(20, 42),
    max_gc: rng.between(45, 75),
    min_product,
    max_product: min_product + rng.below(if rng.chance(0.3) { 4 } else { 90 }),
    max_pairing: rng.between(3, 10),
    max_end_pairing: rng.between(1, 7),
    mismatches: rng.below(min_length / 2 - 2),
  }

  first = rng.between(1, size)
  last = (first - 1 + rng.below(25)) % size + 1
  Job { letters: dna.spell(letters), first, last, limits, count: rng.between(1, 7) }
}

fn command_line(job: Job) -> Text {
  limits = job.limits
  [
    "- {job.first}-{job.last} --count {job.count}",
    "--min-length {limits.min_length} --max-length {limits.max_length}",
    "--min-tm {limits.min_tm} --max-tm {limits.max_tm}",
    "--max-tm-difference {limits.max_tm_difference}",
    "--min-gc {limits.min_gc} --max-gc {limits.max_gc}",
    "--min-product {limits.min_product} --max-product {limits.max_product}",
    "--max-pairing {limits.max_pairing} --max-end-pairing {limits.max_end_pairing}",
    "--mismatches {limits.mismatches}",
  ].join(" ")
}

// The lines of each paragraph, with one space between words.
fn paragraphs(report: Str) -> List<List<Text>> {
  report.split_text("\n\n").map(part => part.lines().map(line => line.words().list().join(" ")))
}

fn mismatch_count(count: Int) -> Text { "{count} mismatch{if count == 1 { "" } else { "es" }}" }

fn expected_heading(job: Job) -> List<Text> {
  limits = job.limits
  size = job.length(job.first, job.last)
  across = if job.first > job.last { ", across the file's ends" } else { "" }
  [
    "Genome unnamed, a circle of {job.letters.size} bases",
    "Inverted repeat none of 1000 bases or more",
    "Region {job.first}-{job.last}, {size} base{if size == 1 { "" } else { "s" }}{across}",
    "Primers {limits.min_length}-{limits.max_length} bases, Tm {limits.min_tm}-{limits.max_tm} C, GC {limits.min_gc}-{limits.max_gc}%",
    "Pairs product {limits.min_product}-{limits.max_product} bases, Tm within {limits.max_tm_difference} C",
    "Pairing at most {limits.max_pairing}/{limits.max_end_pairing} base pairs in a row (anywhere/at a 3' end)",
    "Unique no other site on either strand matches within {mismatch_count(limits.mismatches)}, or in all of the last 12 bases",
    "Tm formula {chemistry.formula}",
  ]
}

fn primer_line(label: Str, primer: Candidate) -> Text {
  "{label} 5'-{primer.letters}-3' {primer.place.label()} Tm {primer.tm} C, GC {primer.gc / 10}.{primer.gc % 10}%, self-pairing {primer.pairing.anywhere}/{primer.pairing.at_end}"
}

// Any of the closest matches may be shown.
fn closest_lines(job: Job, primer: Candidate) -> List<Text> {
  others = job.elsewhere(primer.place)
  fewest = others.map(other => other.mismatches).min() else panic("there's another strand")
  others
    .filter(other => other.mismatches == fewest)
    .map(other => "closest unwanted {other.dots} {other.place.label()} {mismatch_count(fewest)}")
}

// Returns the pair that the lines show, which has to be one of the best of `left`.
fn check_pair(job: Job, rank: Int, lines: [Text], left: [Couple]) -> Couple {
  expect lines.size == 5
  shown = left
    .filter(couple => lines[1] == primer_line("Forward", couple.forward))
    .filter(couple => lines[3] == primer_line("Reverse", couple.reverse))
  expect shown.size == 1
  couple = shown[0]
  expect left.all(other => couple.penalty <= other.penalty)
  (first, last) = (couple.forward.place.first, couple.reverse.place.last)
  expect lines[0]
    == "Pair {rank}: product of {job.length(first, last)} bases at {first}-{last}, pairing {couple.pairing.anywhere}/{couple.pairing.at_end}, penalty {couple.penalty / 100}.{(couple.penalty % 100).zero_pad(2)}"
  expect closest_lines(job, couple.forward).has(lines[2])
  expect closest_lines(job, couple.reverse).has(lines[4])
  couple
}

fn check_list(job: Job, shown: [List<Text>], fitting: [Couple]) {
  var left = copy fitting, listed = 0
  while listed < job.count and not left.is_empty() {
    expect listed < shown.size
    above = check_pair(job, listed + 1, shown[listed], left)
    left.retain(couple => (couple.forward.gap - above.forward.gap).abs() >= 10)
    left.retain(couple => (couple.reverse.gap - above.reverse.gap).abs() >= 10)
    listed += 1
  }

  if listed == job.count {
    expect shown.size == listed
  } else {
    expect shown[listed..]
      == [["Any other pair within your limits has a 3' end less than 10 bases from one above."]]
  }
}

// Returns the report.
fn check_run(job: Job) -> Text {
  result = run_command(command_line(job), input: job.letters)
  shown = paragraphs(result.stdout)
  expect result.stderr == ""
  expect shown[0] == expected_heading(job)
  couples = job.couples(job.side("+").usable, job.side("-").usable)
  if couples.fitting.is_empty() {
    expect result.exit_code == 1
    expect shown[1][0] == "No pair meets your limits, and none of them was loosened."
  } else {
    expect result.exit_code == 0
    check_list(job, shown[1..], couples.fitting)
  }

  result.stdout
}

test "the report is the plain picker's, whatever limits are typed" with scenarios {
  scenarios.run(main.main, autostart: false, () => {
    var reports = List<Text>()
    for seed in 0..150 { reports.push(check_run(random_job(seed))) }

    // The jobs are varied enough to reach each kind of report.
    for phrase in ["Pair 1", "Pair 3", "Any other pair", "No pair", "across the file's ends"] {
      expect reports.count(report => report.contains(phrase)) >= 3
    }
  })
}
