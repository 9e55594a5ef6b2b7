import random
import ./helpers { bases, circle, circle_of, minus, plus }
import ./invented { invented_genome, plant, random_bases }
import ./suffix_array { SuffixArrays }

test "a stretch is found once at each place, also across the file's ends" {
  index = Index(circle("ACGTTACGGA"))
  expect index.find(bases("ACG")).sorted() == [0, 5]
  expect index.find(bases("GAACG")) == [8]
  expect index.find(bases("CCC")).is_empty()
  expect index.find(bases("A"), limit: 2).size <= 2
}

test "a limit is reached, even if the file begins with the stretch" {
  limit = each(1..=8)
  expect Index(circle("A".repeat(30) + "C")).find(bases("AAAA"), limit).size == limit
}

test "the longest stretch is found from the file's last base" {
  index = Index(invented_genome())
  expect index.find(index.genome.bases_at(plus(11_999, longest_stretch))).sorted() == [3149, 11_999]
}

test "a position that doesn't hold the stretch is refused" {
  index = Index(circle("ACGTTACGGA"))
  SuffixArrays.lookup.answer_next([0, each(1, -10, 40, Int.max_value())])
  expect index.find(bases("ACG")) fails WrongIndex {}
}

test "a hit is extended to a near match on the other strand" {
  index = Index(invented_genome())
  own = minus(2180, 20)
  expect index.other_site(index.genome.bases_at(own), own, 2)
    == Match { site: plus(5100, 20), mismatches: 2, is_anchored: false }
  expect index.other_site(index.genome.bases_at(own), own, 1) is none
}

// Plants a damaged copy of a primer on a small circle, often across the file's ends. It returns the
// index, the primer's own site and a tolerance.
fn random_trial(edit rng: random.Rng, trial: Int, size_change: Int) -> (Index, Site, Size) {
  var letters = random_bases(trial, 120)
  size = rng.between(12, 30)
  tolerance = rng.below(6)
  own = if rng.chance(0.5) { plus(40, size) } else { minus(40, size) }
  var damaged = copy letters[40..40 + size]
  for _ in 0..rng.below(10) {
    damaged[rng.below(size)] = Base.all[rng.below(if trial % 3 == 0 { 15 } else { 4 })]
  }

  if size_change < 0 { _ = damaged.remove(rng.below(size)) }
  if size_change > 0 { damaged.insert(rng.below(size), Base.all[rng.below(4)]) }
  if rng.chance(0.5) { damaged = dna.reverse_complement(damaged) }
  plant(edit letters, rng.between(70, 130), damaged)
  (Index(circle_of(letters)), own, tolerance)
}

test "the index finds another site just when a search of every position does" {
  size_change = each(0, -1, 1)
  var rng = random.new(7), unique_count = 0
  for trial in 0..3000 {
    (index, own, tolerance) = random_trial(edit rng, trial, size_change)
    primer = index.genome.bases_at(own)
    is_unique = binding.judge_uniqueness(index.genome, primer, own, tolerance) is :unique(_)
    expect (index.other_site(primer, own, tolerance) is none) == is_unique
    if is_unique { unique_count += 1 }
  }

  expect 500 < unique_count < 2500
}

test "the index finds all of the sites that a search of every position does" {
  size_change = each(0, -1, 1)
  var rng = random.new(8)
  for trial in 0..2000 {
    (index, own, tolerance) = random_trial(edit rng, trial, size_change)
    primer = index.genome.bases_at(own)
    var hits = Hits()
    found = Strand.all.flat_map(strand => index.sites_on(strand, primer, tolerance, edit hits))
    all = sites.find_all(index.genome, primer, tolerance)
    expect found.size == all.size and Set.of(found) == Set.of(all)

    // Leaving out some sites with a gap never makes a primer look unique.
    expect (all == [own]) == (index.other_site(primer, own, tolerance) is none)
  }
}
