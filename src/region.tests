import ./helpers { circle }

expect Region.read("5-12") == Region { first: 5, last: 12 }

test "a region is two positions from 1" {
  expect Region.read(each("", "5", "5-", "-5", "0-5", "5-6-7", "a-b", "1-99999999999999999999"))
    is none
}

test "both ends are included, and a region may run across the file's ends" {
  ring = circle("ACGTACGTAC")
  expect Region { first: 3, last: 3 }.span_in(ring) == Span { start: 2, size: 1 }
  expect Region { first: 1, last: 10 }.span_in(ring) == Span { start: 0, size: 10 }
  expect Region { first: 9, last: 2 }.span_in(ring) == Span { start: 8, size: 4 }
  expect Region { first: 9, last: 11 }.span_in(ring) is none
}
