Genome           g, a circle of 8200 bases
Inverted repeat  3201-4200 and 7201-8200
Region           3681-3720, 40 bases
Primers          18-26 bases, Tm 57.0-63.0 C, GC 35-65%
Pairs            product 100-200 bases, Tm within 3.0 C
Pairing          at most 7/4 base pairs in a row (anywhere/at a 3' end)
Unique           no other site on either strand matches within 3 mismatches, or in all of the last 12 bases; one gap of one base counts as a mismatch
Products         a primer needn't be unique, but a pair may make no different product of up to 3000 bases
Tm formula       nearest neighbor (SantaLucia 1998), 50 nM primer, 50 mM K+, 1.5 mM Mg2+, 0.6 mM dNTP

Your region lies inside the inverted repeat (3201-4200 and 7201-8200).
Except where the copies differ, the genome has it twice, and a primer within the repeat binds both.
To amplify just this copy, one primer has to reach outside it, or bind where the copies differ.

No pair meets your limits, and none of them was loosened.

Forward  Reverse  Primer sites within --max-product, by the first limit that they break
      0        0  have an ambiguous base
    711      697  are outside --min-tm to --max-tm
     29        7  are outside --min-gc to --max-gc
      0       38  pair with themselves (--max-pairing, --max-end-pairing)
    349      347  are usable

Pairs  Combinations of usable primers, by the first limit that they break
59014  make a product outside --min-product to --max-product, or longer than the genome
14646  differ by more than --max-tm-difference
  213  pair with each other (--max-pairing, --max-end-pairing)
47230  also make a different product (--reach)

The best of those, at 3646-3762, also makes a different product of 117 bases at 7639-7755.
