// Long runs of N, which a draft assembly has where it lacks the sequence. If they matched any base,
// as other Ns do, every primer would bind there. So they match nothing, and the report names them.
import ./dna { Base }
import ./genome { Genome, Span }

const shortest_run = 10

spec fn begins_run(letters: [u8], start: Int) -> Bool {
  letters.size >= shortest_run
    and every i in 0..shortest_run { letters[(start + i).floor_mod(letters.size)] == 'N' }
}

// The letter is one of at least `shortest_run` Ns in a row, counted around the circle.
pub spec fn is_in_run(letters: [u8], position: Int) -> Bool {
  any back in 0..shortest_run { begins_run(letters, position - back) }
}

pub fn blank_out(bases: [Base]) -> List<Base> {
  spec letters = bases.map(base => base.letter)
  proved require not bases.has(:blank)
  claim result.size == bases.size and every position, base in bases {
    result[position] == if is_in_run(letters, position) { :blank } else { base }
  }

  var blanked = copy bases
  if bases.size < shortest_run { return blanked }
  for start in 0..bases.size {
    var count = 0
    while count < shortest_run and bases[(start + count) % bases.size] == :n { count += 1 }
    if count < shortest_run { continue }
    for i in 0..shortest_run { blanked[(start + i) % bases.size] = :blank }
  }

  blanked
}

// The runs that match nothing, in order of their first positions.
pub fn find(genome: Genome) -> List<Span> {
  claim every position, base in genome.bases {
    (base.options == 0) == any run in result { genome.covers(run, position) }
  }

  var runs = List<Span>()
  for position, base in genome.bases {
    if base != :blank { continue }
    if runs.last()?.end() == position {
      runs[runs.size - 1].size += 1
    } else {
      runs.push(Span { start: position, size: 1 })
    }
  }

  // A run at the file's end goes on into one at its beginning.
  if runs.size > 1 and runs[0].start == 0 and runs[runs.size - 1].end() == genome.size() {
    rest = runs.remove(0)
    runs[runs.size - 1].size += rest.size
  }

  runs
}
