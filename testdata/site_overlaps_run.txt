Genome           g, a circle of 400 bases
Inverted repeat  none of 1000 bases or more
Runs of N        301-310 (not searched, and their true lengths may differ)
Region           101-160, 60 bases
Primers          20-20 bases, Tm 57.0-63.0 C, GC 35-65%
Pairs            product 100-100 bases, Tm within 3.0 C
Pairing          at most 7/4 base pairs in a row (anywhere/at a 3' end)
Unique           no other site on either strand matches within 3 mismatches, or in all of the last 12 bases; one gap of one base counts as a mismatch
Tm formula       nearest neighbor (SantaLucia 1998), 50 nM primer, 50 mM K+, 1.5 mM Mg2+, 0.6 mM dNTP

No pair meets your limits, and none of them was loosened.

Forward  Reverse  Primer sites within --max-product, by the first limit that they break
      0        0  have an ambiguous base
      0        0  are outside --min-tm to --max-tm
      0        0  are outside --min-gc to --max-gc
      0        0  pair with themselves (--max-pairing, --max-end-pairing)
      1        0  could bind elsewhere (--mismatches)
      0        1  are usable

Every forward primer that meets your other limits could bind elsewhere.
The nearest, at 81-100 (+), also matches 303-322 (+) with 8 mismatches.
Its last 12 bases match there, which is enough to prime.

With --by-product, a primer may bind elsewhere if its pair makes no different product.
