# Notes

## Rules that must always hold
1. A primer is only called unique after both strands of the whole circle have been searched, with and without a gap, including across the point where the file begins and ends. A listed primer is marked "not unique" just when it could bind elsewhere, and without `--by-product` none could.
2. No unwanted match, with or without a gap, is closer than the one that's shown. That's so even if the primer can't bind there, and could at a site that's less close.
3. No position from the Go index is believed until it's been confirmed against the sequence.
4. Every primer is printed as I'd order it, 5' to 3'. Apart from any tail, a reverse primer is the reverse complement of the file's bases at its position.
5. A pair's primers face each other from either side of my region, and the product length is what they'd amplify.
6. Every pair meets all of my limits. They're never loosened.
7. A tail is printed in front of its own primer, whole and in the order that I typed it. It counts in the product length and in every pairing, and so in the limits on those. But it isn't from the genome, so a primer's position, length, Tm, GC, sites and unwanted matches are those of its upper-case part, and the reach and other products are measured on the genome alone.
8. With `--by-product`, no listed pair makes a different product within the reach, from any two sites, including across the file's ends, and all of its same products are listed.
9. I'm told that no pair meets my limits just when none does, and I'm told why. The tails are named as the cause just when they break `--max-pairing` on their own, and there's room for a product.
10. If my region is inside the inverted repeat, I'm told so, and what that means for its primers.
11. Two copies that mirror each other exactly, with nothing mirrored beyond them, are listed once and with just their own ends, however the file is turned or flipped.
12. Every run of N that's treated as matching nothing is named in the report.

## Other rules
**Input**
- A file may have bare letters with no header, in either case. Lines may end with LF, CR LF or CR. A second sequence, a `-` or any other character is refused.
- A circle of nothing but N is one run from position 1, if it has at least 10 bases.
- Primers may be 12 to 60 bases long without their tails, and the tolerance may be 0 to 11.
- `--reach` is refused without `--by-product`, or below `--max-product`. One message covers both, and names all three options.

**Primers and pairs**
- A primer never has an N or another ambiguous base.
- The Tm limits apply to the temperature as it's printed, to a tenth of a degree. The GC limits apply before rounding.
- If several unwanted matches are equally close, any one of them may be shown.
- With tails, a band may be longer than the genome, by up to their length.
- With `--by-product`, a pair's own product may have an ambiguous base or a run of N. Any other product is then different, even if its letters are equal.

**When there's no pair**
- If the region leaves no room for primers, the shortest product that the report gives includes any tails, and says so.
- When no primer on a side is unique, the explanation names the closest match among those where the nearest primer could bind.
- Without `--by-product`, the report ends by naming that option if any primer could bind elsewhere, unless the tails are the cause.
- With `--by-product`, a different product is the last limit that a pair is counted against. The report names the pair with the lowest penalty that broke only that limit, and its shortest different product. Ties go either way.

**The inverted repeat**
- Its copies may differ by up to 100 bases at a time, with about 20 or more that match in between. A longer difference cuts it into pieces. The heading lists each repeat or piece, longest first.
- A region inside it is still searched. Any pairs are listed after the explanation, which only calls their primers unique if they all are. With no pair, it says what amplifying just that copy takes: a product that spans all of it, or with `--by-product`, one primer that reaches outside it or binds where the copies differ.
