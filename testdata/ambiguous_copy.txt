Genome           g, a circle of 1300 bases
Inverted repeat  none of 1000 bases or more
Region           201-240, 40 bases
Primers          18-26 bases, Tm 57.0-63.0 C, GC 35-65%
Pairs            product 100-200 bases, Tm within 3.0 C
Pairing          at most 7/4 base pairs in a row (anywhere/at a 3' end)
Unique           no other site on either strand matches within 3 mismatches, or in all of the last 12 bases; one gap of one base counts as a mismatch
Products         a primer needn't be unique, but a pair may make no different product of up to 200 bases
Tm formula       nearest neighbor (SantaLucia 1998), 50 nM primer, 50 mM K+, 1.5 mM Mg2+, 0.6 mM dNTP

No pair meets your limits, and none of them was loosened.

Forward  Reverse  Primer sites within --max-product, by the first limit that they break
      0        0  have an ambiguous base
    646      621  are outside --min-tm to --max-tm
     27       12  are outside --min-gc to --max-gc
      5       12  pair with themselves (--max-pairing, --max-end-pairing)
    411      444  are usable

Pairs  Combinations of usable primers, by the first limit that they break
93327  make a product outside --min-product to --max-product, or longer than the genome
20845  differ by more than --max-tm-difference
  858  pair with each other (--max-pairing, --max-end-pairing)
67454  also make a different product (--reach)

The best of those, at 115-266, also makes a different product of 152 bases at 765-916.
