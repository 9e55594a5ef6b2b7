Genome           g, a circle of 3000 bases
Inverted repeat  501-1600 and 1901-3000
Region           2986-2995, 10 bases
Primers          20-20 bases, Tm 57.0-63.0 C, GC 35-65%
Pairs            product 100-120 bases, Tm within 3.0 C
Pairing          at most 7/4 base pairs in a row (anywhere/at a 3' end)
Unique           no other site on either strand matches within 3 mismatches, or in all of the last 12 bases; one gap of one base counts as a mismatch
Tm formula       nearest neighbor (SantaLucia 1998), 50 nM primer, 50 mM K+, 1.5 mM Mg2+, 0.6 mM dNTP

Your region lies inside the inverted repeat (501-1600 and 1901-3000).
Except where the copies differ, the genome has it twice, and a primer within the repeat binds both.
To amplify just this copy from outside, the product has to span all 1100 of its bases.

No pair meets your limits, and none of them was loosened.

Forward  Reverse  Primer sites within --max-product, by the first limit that they break
      0        0  have an ambiguous base
     60       69  are outside --min-tm to --max-tm
      0        0  are outside --min-gc to --max-gc
      0        0  pair with themselves (--max-pairing, --max-end-pairing)
     11        0  could bind elsewhere (--mismatches)
      0        2  are usable

Every forward primer that meets your other limits could bind elsewhere.
The nearest, at 2954-2973 (+), also matches 528-547 (-) with 0 mismatches.
That match is in the inverted repeat.

With --by-product, a primer may bind elsewhere if its pair makes no different product.
