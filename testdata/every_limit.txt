Genome           made_up, a circle of 400 bases
Inverted repeat  none of 1000 bases or more
Region           151-210, 60 bases
Primers          18-26 bases, Tm 55.5-61.5 C, GC 40-60%
Pairs            product 138-140 bases, Tm within 0.2 C
Pairing          at most 4/1 base pairs in a row (anywhere/at a 3' end)
Unique           no other site on either strand matches within 3 mismatches, or in all of the last 12 bases; one gap of one base counts as a mismatch
Tm formula       nearest neighbor (SantaLucia 1998), 50 nM primer, 50 mM K+, 1.5 mM Mg2+, 0.6 mM dNTP

No pair meets your limits, and none of them was loosened.

Forward  Reverse  Primer sites within --max-product, by the first limit that they break
      0        0  have an ambiguous base
    223      211  are outside --min-tm to --max-tm
     59        2  are outside --min-gc to --max-gc
     68      143  pair with themselves (--max-pairing, --max-end-pairing)
      0        0  could bind elsewhere (--mismatches)
     19       13  are usable

Pairs  Combinations of usable primers, by the first limit that they break
  219  make a product outside --min-product to --max-product, or longer than the genome
   27  differ by more than --max-tm-difference
    1  pair with each other (--max-pairing, --max-end-pairing)
