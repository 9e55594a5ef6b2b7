test "the reach is 3000 unless it's given, or --max-product is larger" {
  expect Limits { by_product: true }.product_reach() == 3000
  expect Limits { by_product: true, max_product: 3001 }.product_reach() == 3001
  expect Limits { by_product: true, reach: 1000 }.product_reach() == 1000
}
