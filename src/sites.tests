import ./helpers { bases, circle, minus, plus }
import ./invented { invented_genome }

fn sites_of(ring: Genome, own: Site) -> List<Site> { find_all(ring, ring.bases_at(own), 3) }

test "a primer's sites are its own and its copies, also across the file's ends" {
  ring = invented_genome()
  expect sites_of(ring, plus(500, 20)) == [plus(500, 20)]
  expect sites_of(ring, plus(7000, 20)) == [plus(7000, 20), minus(11_480, 20)]
  expect sites_of(ring, minus(-10, 20)) == [minus(3140, 20), minus(11_990, 20)]
}

const primer_letters = "GTTTCACGCCGGCTAACGAT"

// `stretch` begins at 30.
fn sites_in(stretch: Str, tolerance: Int) -> List<Site> {
  find_all(circle("A".repeat(30) + stretch), bases(primer_letters), tolerance)
}

test "a site may have a gap, or match only in the last 12 bases" {
  expect sites_in("GTTTCACGCGGCTAACGAT", 1) == [plus(30, 19)]
  expect sites_in("GTTTCACGCCTGGCTAACGAT", 1) == [plus(30, 21)]
  expect sites_in("GTTTCACGCCTGGCTAACGAT", 0).is_empty()
  expect sites_in("CCGGCTAACGAT", 0) == [plus(22, 20)]
}

test "a site with a gap is left out if it shares even one position with a site that has none" {
  expect sites_in(primer_letters + "GTTTCACGCGGCTAACGAT", 1) == [plus(30, 20), plus(50, 19)]
  expect sites_in("GTTTCACGCCGGCTAACGA" + "GTTTCACGCGGCTAACGAT", 1) == [plus(30, 20)]
  expect sites_in("GTTTCACGCGGCTAACGAT" + "TTTCACGCCGGCTAACGAT", 1) == [plus(48, 20)]
}

test "a site with no gap doesn't hide one on the other strand" {
  other_strand = "ATCGTTAGCCGCGTGAAAC"
  expect sites_in(primer_letters + other_strand[2..], 1) == [plus(30, 20), minus(48, 19)]
}
