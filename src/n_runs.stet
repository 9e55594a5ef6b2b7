// Long runs of N, which a draft assembly has where it lacks the sequence. If they matched any base,
// as other Ns do, every primer would bind there. So they match nothing, and the report names them.
import ./dna { Base }
import ./genome { Genome, Span }

const shortest_run = 10

spec fn begins_run(letters: [u8], start: Int) -> Bool {
  letters.size >= shortest_run
    and every i in 0..shortest_run { letters[(start + i).floor_mod(letters.size)] == 'N' }
}

// The letter is one of at least `shortest_run` Ns in a row, counted around the circle.
pub spec fn is_in_run(letters: [u8], position: Int) -> Bool {
  is_in_run_before(letters, position, letters.size)
}

// The same, of the Ns in a row that begin before `end`.
spec fn is_in_run_before(letters: [u8], position: Int, end: Int) -> Bool {
  any start in 0..end {
    begins_run(letters, start) and (position - start).floor_mod(letters.size) < shortest_run
  }
}

pub fn blank_out(bases: [Base]) -> List<Base> {
  spec letters = bases.map(base => base.letter)
  proved require not bases.has(:blank)
  claim result.map(base => base.letter) == letters
  claim result.size == bases.size and every position, base in bases {
    result[position] == if is_in_run(letters, position) { :blank } else { base }
  }

  var blanked = copy bases
  if bases.size < shortest_run { return blanked }
  for start in 0..bases.size {
    invariant blanked.size == bases.size and every position, base in bases {
      blanked[position] == if is_in_run_before(letters, position, start) { :blank } else { base }
    }

    var count = 0
    while count < shortest_run and bases[(start + count) % bases.size] == :n {
      invariant every i in 0..count { letters[(start + i).floor_mod(bases.size)] == 'N' }

      count += 1
    }

    prove count == shortest_run or letters[(start + count).floor_mod(bases.size)] != 'N'
    prove begins_run(letters, start) == (count == shortest_run)
    if count < shortest_run { continue }
    spec before = blanked
    for i in 0..shortest_run {
      invariant blanked.size == bases.size and every position in 0..bases.size {
        blanked[position]
          == if (position - start).floor_mod(bases.size) < i { :blank } else { before[position] }
      }

      blanked[(start + i) % bases.size] = :blank
    }
  }

  blanked
}

// The runs that match nothing, in order of their first positions.
pub fn find(genome: Genome) -> List<Span> {
  claim every position, base in genome.bases {
    (base.options == 0) == any run in result { genome.covers(run, position) }
  }

  claim every run in result { 1 <= run.size <= genome.bases.size }

  runs = runs_in_file(genome)
  if runs.size < 2 { return runs }
  (first, last) = (runs[0], runs[runs.size - 1])
  if first.start > 0 or last.end() < genome.size() { return runs }

  // The run at the file's end goes on into the one at its beginning.
  runs[1..runs.size - 1] + [Span { start: last.start, size: last.size + first.size }]
}

fn runs_in_file(genome: Genome) -> List<Span> {
  claim are_runs_before(result, genome, genome.bases.size)

  var runs = List<Span>(), end = 0
  while end < genome.size() {
    start = end
    end += 1
    if genome.bases[start] != :blank { continue }
    while end < genome.size() and genome.bases[end] == :blank { end += 1 }

    runs.push(Span { start, size: end - start })
  }

  runs
}

// The runs follow each other, and have just the blanks that are before `end`.
spec fn are_runs_before(runs: [Span], genome: Genome, end: Int) -> Bool {
  every run in runs { 0 <= run.start < run.start + run.size <= end }
    and every i in 1..runs.size { runs[0].start + runs[0].size <= runs[i].start }
    and every position, base in genome.bases {
      (position < end and base == :blank)
        == any run in runs { run.start <= position < run.start + run.size }
    }
}
