# Reviews

## 2027-01-07, at 5e00943
One bug, which is about time. No wrong primer, position, product or count was seen.

"The rice-sized genome" below is the one that test/full_size.py invents.

### Bug: two tails that pair with each other take minutes to get "No pair"
On the rice-sized genome:

    primer-pairs GENOME 54095-54100 --max-product 20000 \
      --forward-tail TGTAAAACGACGGCCAGT --reverse-tail ACTGGCCGTCGTTTTACA

- **The right answer** is "No pair meets your limits", in seconds. README.md says that such tails rule out every pair, and that a run takes 5 seconds with `--max-product 10000`. With M13's reverse tail instead, this command lists its pairs in 13 seconds. A user could type such tails as overlaps for cloning, or by taking the forward tail's reverse complement for the reverse one.
- **The program** gave that answer after 7 minutes 19 seconds, and printed nothing until then. With `--max-product 10000` it took 104 seconds. At that limit, even examples/invented.fasta at 501-600 takes 29 seconds, against 2.5 with M13's tails.

### For the owner to decide
1. **"To amplify just this copy from outside, the product has to span all N of its bases" isn't true with `--by-product`.** One primer outside the repeat is enough. testdata/copies_differ.fasta at 3681-3720, with `--by-product --max-product 200`, is told that it needs all 1000 bases, yet `--max-product 700` lists a product of 663 from just that copy. On the rice-sized genome with base 82001 changed, it says 20799 where 1865 do. That could talk you out of an easy PCR. It isn't listed as a bug because one of your own cases has the sentence.
2. **Gateway's attB1 and attB2 tails get no pair at the default limits, and the report doesn't blame the tail.** `--forward-tail GGGGACAAGTTTGTACAAAAAAGCAGGCT` gets "No forward primer meets the limits on its own bases" and a suggestion of `--by-product`, which can't help. The tail pairs with itself, so this bears on the open question in NOTES.md.
3. **A long difference between the repeat's copies can hide part of the repeat.** With 81401-81550 of the rice-sized genome changed to N, region 81000-81050 is in a piece of under 1,000 bases. It rightly gets no pair, but isn't told that it's in the repeat, and the heading puts the junction at 81551 and not 80593.
4. **A copy that differs by a gap of two bases doesn't count.** Take the two primers of README.md's first example, put TT after the 11th base of each, and add them to that genome, facing each other 200 bases apart. The same pair is still listed first, as unique. README.md says that such gaps aren't looked for.
5. **A copy of the repeat that's all N makes the other copy's primers unique.** With 113727-134525 of the rice-sized genome changed to N, region 90000-90100 gets pairs. The only warning is the heading's "Runs of N" row.
6. **If an option is given twice, the last one wins.** So typing `--forward-tail` for both tails puts the reverse tail on the forward primer. The heading does say "reverse none".
7. **`--by-product` is very slow at the highest tolerances.** On the rice-sized genome, `--mismatches 8` took 44 seconds, and 11 was stopped after 270. Those hardly suit primers of 18 to 26 bases.

### What was tried
- 4,000 random jobs on circles of 1 to 700 bases, with damaged copies, palindromes, simple repeats, ambiguity codes and runs of N, with and without tails and `--by-product`. A checker written apart from the program agreed on each listed pair's letters, band, Tm, pairings, closest matches, "not unique" and same products, and on the counts of ruled-out primers. No run stopped with an error.
- 3,000 planted inverted repeats, turned to lie across the file's ends, with substitutions, insertions, tandem repeats, Ns, third copies and little or nothing between the copies. Each was found whole.
- About 40 timed runs at rice's size, with wide limits, long products, ambiguous bases, tandem repeats and the genome twice over.
- Odd files (empty, cut short, doubled, CR, UTF-16, RNA, control characters in the header, a link, a folder, the program's own report), a full disk, and the edges of the region and the options.
- README.md's examples. The first showed an out-of-date closest match for its reverse primer, and the program's is the closer one.

## 2027-01-07, at ff98072
Two more bugs: one in where the inverted repeat is said to end, and one about time. No wrong primer, product or count was seen. The bug above is still open.

### Bug 1: a short tandem repeat at a junction moves the repeat's ends, and a region inside isn't told so
In the rice-sized genome, change 80593-80630 to `GGATCTTTAGCTAGTCCGA` twice over, and 134488-134525 to the reverse complement of that. The two copies still mirror each other exactly. Then:

    primer-pairs GENOME 134511-134520

- **The right answer** has "80593-101391 and 113727-134525" in the heading, and "Your region lies inside the inverted repeat", as SPEC.md and rule 7 of NOTES.md ask. The program says both of the unchanged genome. It also finds the whole repeat if the changed file is reverse-complemented, which is the same molecule.
- **The program** printed "80592-101391 and 113727-134507", which puts one junction 18 bases off, and no note about the region. It rightly found no pair, and the only hint was that one primer's other match "is in the inverted repeat". Region 134400-134520 was told that only "Part" of it is in the repeat. Someone who takes a junction from the heading, in order to amplify across it, gets the wrong place with no warning.
- **With a longer unit, the one repeat is listed twice.** With `GGATCTTTAGCTAGTCCGATTGCA` twice over, at 80593-80640 and mirrored at 134478-134525, the heading has "113727-134525 and 80593-101391; 80592-101391 and 113727-134502".
- Microsatellites do it too, by a few bases: `TTA` eight times from 80593, and mirrored, gives "80592-101391 and 113727-134523". It's rare by chance. Of 1,200 invented genomes with tandem repeats scattered at random, 2 got a wrong heading, and only when the file was turned or flipped.

### Bug 2: `--by-product` takes minutes to list pairs for one copy of the repeat
In the rice-sized genome, change base 90050 from A to C, so that the copies differ there. To amplify just that copy, with about the shortest product that reaches outside the repeat:

    primer-pairs GENOME 90000-90100 --by-product --max-product 9700

- **The right answer** is five pairs, in seconds. With `--max-product 12000`, which has more candidates, it takes 6 seconds. README.md only warns of a long wait with this option when there's no pair, and says that each further pair adds about a tenth of a second.
- **The program** listed five pairs after 4 minutes 8 seconds, and printed nothing until then. With 9600 it listed one pair, after 51 seconds with `-n 1` and 251 without. With 9800 it took 85 seconds, with 10000 it took 24, and with 9000 it took 167 to say "No pair". There are no tails here, so mending the last review's bug may not mend this one.

### For the owner to decide
1. **One N near a junction moves the junction.** With base 80608 of the rice-sized genome changed to N, the heading has "80609-101391 and 113727-134509", and region 80595-80605 isn't told that it's in the repeat. That follows from NOTES.md's 20 bases that have to match. But for primers a lone N matches any base, and nothing in the heading mentions it.
2. **A file that has the repeat only once gets unique primers inside it.** With the rice-sized genome cut after 113726, as an assembly with a collapsed repeat would be, region 90000-90100 gets five pairs. The only sign is "none of 1000 bases or more" in the heading. Should a chloroplast with no repeat get a warning?
3. **Tails that pair with each other are slow even when they're allowed.** Gateway's attB1 and attB2 with `--max-pairing 12`, at 54095-54100 of the rice-sized genome, list pairs in 33 seconds with `--max-product 10000`, and 107 with 20000. Try that when the last review's bug is mended.

### What was tried
- 1,200 invented genomes with homopolymers, microsatellites, tandem repeats and hairpins, from AT-rich to rice's GC. Each was run as it was, turned, and turned and flipped, to compare the repeats that were found. Then 16 tandem repeats were planted at a junction.
- 500 random jobs against a brute-force checker written apart from the program, for the explanation after "No pair". It agreed on the table of pairs, "The best of those" and its shortest different product, the nearest primer and its match, and the sentence on the last 12 bases. Where there were pairs, it agreed on the best penalty.
- About 50 timed runs, most of them three at a time: long and narrow product ranges, long lists, Illumina, Nanopore and restriction-site tails, a reach of the whole circle, a repeat of 76,000 bases, tandem arrays, hundreds of short runs of N, and files of up to 5 million bases. None used 100 MB.
- The released program, run through a link, from another folder, with no environment, without its .foreign folder, with each standard stream closed, from a slow pipe, 24 at once, paused and resumed, and with its Go process killed. Each gave the usual report, or an error and no report.
- Numbers with commas, exponents, leading zeros, too many decimals or too many digits, and misspelled options. Each was read exactly or refused.
