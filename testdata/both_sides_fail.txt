Genome           made_up, a circle of 500 bases
Inverted repeat  none of 1000 bases or more
Region           151-210, 60 bases
Primers          18-26 bases, Tm 57.0-63.0 C, GC 35-65%
Pairs            product 100-150 bases, Tm within 3.0 C
Pairing          at most 7/4 base pairs in a row (anywhere/at a 3' end)
Unique           no other site on either strand matches within 3 mismatches, or in all of the last 12 bases; one gap of one base counts as a mismatch
Tm formula       nearest neighbor (SantaLucia 1998), 50 nM primer, 50 mM K+, 1.5 mM Mg2+, 0.6 mM dNTP

No pair meets your limits, and none of them was loosened.

Forward  Reverse  Primer sites within --max-product, by the first limit that they break
      0        0  have an ambiguous base
    459      369  are outside --min-tm to --max-tm
      0       19  are outside --min-gc to --max-gc
      0        0  pair with themselves (--max-pairing, --max-end-pairing)
      0       71  could bind elsewhere (--mismatches)
      0        0  are usable

No forward primer meets the limits on its own bases, so none was searched for elsewhere.

Every reverse primer that meets your other limits could bind elsewhere.
The nearest, at 221-246 (-), also matches 396-421 (-) with 0 mismatches.
That site has ambiguous bases, which count as matching whatever they may stand for.

With --by-product, a primer may bind elsewhere if its pair makes no different product.
