import ./dna { Base, reverse_complement }
import ./helpers { circle_of, minus, plus }
import ./invented { plant, random_bases }
import ./chemistry

// The pair's own product is the 100 bases from 100, on a circle of 1,000.
const letters = random_bases(4, 1000)
const own_letters = copy letters[100..200]

fn primer_at(ring: Genome, site: Site) -> Primer {
  pairing = chemistry.Pairing { anywhere: 0, at_end: 0 }
  own = ring.bases_at(site)
  Primer { site, bases: own, oligo: own, tm: 60, pairing, penalty: 0 }
}

fn products_with(planted: [(Int, List<Base>)], reach: Size = 300) -> Products {
  var bases = copy letters
  for (start, stretch) in planted { plant(edit bases, start, stretch) }
  ring = circle_of(bases)
  limits = Limits { min_product: 0, max_product: 0, by_product: true, reach }
  find_others(ring, primer_at(ring, plus(100, 20)), primer_at(ring, minus(180, 20)), limits)
}

fn different(start: Int, size: Size) -> Products {
  Products { shortest_different: Span { start, size } }
}

test "unique primers make no other product" { expect products_with([], 1000) == Products {} }

test "a copy on either strand is the same product, also across the file's ends" {
  expect products_with([(950, reverse_complement(own_letters)), (500, own_letters)], 200)
    == Products { same: [Span { start: 500, size: 100 }, Span { start: 950, size: 100 }] }
}

test "one changed base makes a copy different" {
  var changed = copy own_letters
  at = each(0, 50, 99)
  changed[at] = complement(changed[at])
  expect products_with([(600, each(changed, reverse_complement(changed)))]) == different(600, 100)
}

test "equal letters are different if one isn't A, C, G or T" {
  var unsure = copy own_letters
  unsure[50] = each(Base.n, Base.r, Base.blank)
  expect products_with([(100, unsure)]) == Products {}
  expect products_with([(100, unsure), (600, unsure)]) == different(600, 100)
  expect products_with([(600, unsure)]) == different(600, 100)
}

test "one primer makes a product alone, up to the reach and no farther" {
  facing = [(380, reverse_complement(own_letters[..20]))]
  expect products_with(facing, 300) == different(100, 300)
  expect products_with(facing, 299) == Products {}
}

test "sites that touch make a product, and sites that overlap don't" {
  (left, right) = (own_letters[..20], own_letters[80..])
  expect products_with([(990, left + right)], 100) == different(990, 40)
  expect products_with([(990, left + right[1..])], 100) == Products {}
}

test "sites that face away make a product the long way around" {
  behind = [(60, copy own_letters[80..])]
  expect products_with(behind, 980) == different(100, 980)
  expect products_with(behind, 979) == Products {}
}

test "the shortest different product is kept" {
  (left, right) = (own_letters[..20], own_letters[80..])
  expect products_with([(500, left), (560, left), (600, right), (700, right)]) == different(560, 60)
}

test "a palindrome's product counts once, though each primer makes it" {
  mirrored = own_letters[..50] + reverse_complement(own_letters[..50])
  expect products_with([(100, mirrored), (600, mirrored)])
    == Products { same: [Span { start: 600, size: 100 }] }
}
