# Notes

## Open questions
None.

## Rules that must always hold
1. A primer is only called unique after both strands of the whole circle have been searched, with and without a gap, including across the point where the file begins and ends.
2. Every primer is printed as I'd order it, 5' to 3'. It has its own tail in front, if I gave one, whole and in the order that I typed it. The rest of a reverse primer is the reverse complement of the file's bases at its position.
3. Every pair meets all of my limits. They're never loosened. Those on product length and pairing apply to the primers as I'd order them, tails included.
4. A pair's primers face each other from either side of my region, and the product length is what they'd amplify, tails included.
5. No unwanted match, with or without a gap, is closer than the one that's shown.
6. No position from the Go index is believed until it's been confirmed against the sequence.
7. If my region is inside the inverted repeat, or no pair meets my limits, I'm told so, and why. With or without `--by-product`, I'm only told that no pair does when none does.
8. Every run of N that's treated as matching nothing is named in the report.
9. With `--by-product`, no listed pair makes a different product within the reach, from any two sites, including across the file's ends, and all of its same products are listed.
10. A listed primer is marked "not unique" just when it could bind elsewhere, and without `--by-product` none could.
11. A tail isn't from the genome. A primer's position, length, Tm, GC, sites and unwanted matches are those of its upper-case part, and the reach and other products are measured on the genome alone.
12. The tails are named as the cause of "No pair" just when they break `--max-pairing` on their own, and there's room for a product.
13. Two copies that mirror each other exactly, with nothing mirrored beyond them, are listed once and with just their own ends, however the file is turned or flipped.

## Other rules
- Primers lie wholly outside the region. Without `--by-product`, both have to be unique, and a report with no pair ends by naming that option if any primer could bind elsewhere, unless the tails are the cause.
- `--reach` is refused without `--by-product`, or below `--max-product`. One message covers both, and names all three options.
- With tails, a band may be longer than the genome, by up to their length. If the region leaves no room for primers, the shortest product that the report gives includes the tails, and says so.
- With `--by-product`, a pair's own product may have an ambiguous base or a run of N. Any other product is then different, even if its letters are equal.
- With `--by-product`, a different product is the last limit that a pair is tried against. If there's no pair, the report names the one with the lowest penalty that broke only that limit, and its shortest different product. Ties go either way.
- A primer's closest unwanted match is the closest, even if it can't bind there and could at a site that's less close.
- Each listed pair is the best whose 3' ends are both at least 10 bases from those of the pairs above it, so the list has real alternatives. It has 5 pairs unless `--count` says otherwise, and says so if it runs out.
- The inverted repeat is found from the sequence: any one of at least 1,000 bases counts. Its copies may differ, by up to 100 bases at a time, with about 20 or more that match in between. A longer difference cuts it into pieces. The heading lists each repeat or piece, longest first. Where the copies differ within a tandem repeat at one end, they can be lined up in more than one way, and that end may be off by some of its units.
- A region inside the inverted repeat is still searched. Any pairs are listed after the explanation, which only calls their primers unique if they all are. With no pair, it says what amplifying just that copy takes: a product that spans all of it, or with `--by-product`, one primer that reaches outside it or binds where the copies differ.
- A primer never has an N or another ambiguous base.
- A circle of nothing but N is one run from position 1, if it has at least 10 bases.
- The Tm limits apply to the temperature as it's printed, to a tenth of a degree. The GC limits apply before rounding.
- If several unwanted matches are equally close, one of them is shown, and it has no gap if any of them has none. When no primer on a side is unique, the explanation names the closest match among those where the nearest primer could bind.
- A file may have bare letters with no header, in either case. Lines may end with LF, CR LF or CR. A second sequence, a `-` or any other character is refused.
- Primers may be 12 to 60 bases long without their tails, and the tolerance may be 0 to 11.
