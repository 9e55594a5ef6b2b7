// Long runs of N, which a draft assembly has where it lacks the sequence. If they matched any base,
// as other Ns do, every primer would bind there. So they match nothing, and the report names them.

const shortest_run = 10

spec fn begins_run(letters: [u8], start: Int) -> Bool {
  letters.size >= shortest_run
    and every i in 0..shortest_run { letters[(start + i).floor_mod(letters.size)] == 'N' }
}

// The letter is one of at least `shortest_run` Ns in a row, counted around the circle.
pub spec fn is_in_run(letters: [u8], position: Int) -> Bool {
  any back in 0..shortest_run { begins_run(letters, position - back) }
}
