import ./helpers { circle, circle_of, minus, plus }
import ./invented { invented_genome, plant, random_bases }

fn verdict(ring: Genome, own: Site, tolerance: Int = 3) -> Verdict {
  judge_uniqueness(ring, ring.bases_at(own), own, tolerance)
}

fn bound_site(ring: Genome, own: Site) -> Site? {
  if verdict(ring, own) is :also_binds(other) { other.site } else { none }
}

test "each planted repeat is found" {
  ring = invented_genome()
  expect verdict(ring, plus(500, 20)) is :unique(_)
  expect bound_site(ring, plus(1100, 20)) == plus(4100, 20)
  expect bound_site(ring, minus(1100, 20)) == minus(4100, 20)
  expect bound_site(ring, plus(7000, 20)) == minus(11_480, 20)
  expect bound_site(ring, plus(3140, 20)) == plus(11_990, 20)
  expect bound_site(ring, minus(-10, 20)) == minus(3140, 20)
}

test "the tolerance decides whether a near match counts" {
  near = Match { site: minus(5100, 20), mismatches: 2, is_anchored: false }
  expect verdict(invented_genome(), plus(2180, 20), 2) == :also_binds(near)
  expect verdict(invented_genome(), plus(2180, 20), 1) == :unique(near)
}

test "a match of the last 12 bases counts, whatever the rest is" {
  var bases = random_bases(2, 300)
  plant(edit bases, 200, bases[100..109].map(base => complement(base)) + bases[109..121])
  ring = circle_of(bases)
  expect verdict(ring, plus(101, 20))
    == :also_binds(Match { site: plus(201, 20), mismatches: 8, is_anchored: true })
  expect verdict(ring, plus(100, 20)) is :unique(_)
}

test "a palindrome binds the other strand of its own site" {
  var bases = random_bases(2, 300)
  plant(edit bases, 110, dna.reverse_complement(bases[100..110]))
  expect bound_site(circle_of(bases), plus(100, 20)) == minus(100, 20)
}

test "unknown bases may hide a match" {
  var bases = random_bases(2, 300)
  plant(edit bases, 200, bases[100..111] + List.filled(9, Base.n))
  expect verdict(circle_of(bases), plus(100, 20)) is :also_binds(_)
}

const primer_letters = "GTTTCACGCCGGCTAACGAT"

// The primer begins at 30, and `other` at 80.
fn verdict_beside(other: Str) -> Verdict {
  filler = "A".repeat(30)
  verdict(circle(filler + primer_letters + filler + other), plus(30, 20))
}

test "a gap counts as one mismatch" {
  expect verdict_beside("GTATCACGCCGGTAACCAT")
    == :also_binds(Match { site: plus(80, 19), gap: 12, mismatches: 2, is_anchored: false })
  expect verdict_beside("GTATCTCGCCGGTAACCAT")
    == :unique(Match { site: plus(80, 19), gap: 12, mismatches: 3, is_anchored: false })
  expect verdict_beside("GTATCACGCCTGGCTAACCAT")
    == :also_binds(Match { site: plus(80, 21), gap: 10, mismatches: 2, is_anchored: false })
}

test "of two equally close sites, the one with no gap is kept" {
  expect verdict_beside("GTTTCACGCCGGTAACGAT" + "GTTTCACGCCGGGTAACGAT")
    == :also_binds(Match { site: plus(99, 20), mismatches: 1, is_anchored: false })
}

test "a site with a gap doesn't count if it shares a position with the primer, on its strand" {
  ring = circle_of(random_bases(2, 100))
  own = plus(-10, 20)
  (site, counts) = each(
    (plus(9, 19), false),
    (plus(10, 19), true),
    (plus(70, 21), false),
    (plus(69, 21), true),
    (plus(91, 20), true),
    (minus(90, 19), true),
  )
  expect (unwanted_at(ring, ring.bases_at(own), own, site, 21) is not none) == counts
}
