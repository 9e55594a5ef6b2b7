import ./helpers { circle }

test "a product's genome part leaves room for the tails, and doesn't lap the circle" {
  ring = circle("A".repeat(500))
  limits = Limits { max_product: 300, forward_tail: Tail.read("AC"), reverse_tail: Tail.read("G") }
  expect limits.genome_part(ring) == SizeRange { shortest: 97, longest: 297 }
  expect Limits { ..limits, max_product: 1000 }.genome_part(ring).longest == 500
  expect Limits { ..limits, min_product: 0, max_product: 2 }.genome_part(ring).longest == -1
}

test "the reach is 3000 unless it's given, or --max-product is larger" {
  expect Limits { by_product: true }.product_reach() == 3000
  expect Limits { by_product: true, max_product: 3001 }.product_reach() == 3001
  expect Limits { by_product: true, reach: 1000 }.product_reach() == 1000
}
