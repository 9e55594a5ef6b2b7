# Reviews

## 2027-01-07, at 5e00943
One bug, which is about time. No wrong primer, position, product or count was seen.

"The rice-sized genome" below is the one that test/full_size.py invents.

### Bug: two tails that pair with each other take minutes to get "No pair"
On the rice-sized genome:

    primer-pairs GENOME 54095-54100 --max-product 20000 \
      --forward-tail TGTAAAACGACGGCCAGT --reverse-tail ACTGGCCGTCGTTTTACA

- **The right answer** is "No pair meets your limits", in seconds. README.md says that such tails rule out every pair, and that a run takes 5 seconds with `--max-product 10000`. With M13's reverse tail instead, this command lists its pairs in 13 seconds. A user could type such tails as overlaps for cloning, or by taking the forward tail's reverse complement for the reverse one.
- **The program** gave that answer after 7 minutes 19 seconds, and printed nothing until then. With `--max-product 10000` it took 104 seconds. At that limit, even examples/invented.fasta at 501-600 takes 29 seconds, against 2.5 with M13's tails.

### For the owner to decide
1. **"To amplify just this copy from outside, the product has to span all N of its bases" isn't true with `--by-product`.** One primer outside the repeat is enough. testdata/copies_differ.fasta at 3681-3720, with `--by-product --max-product 200`, is told that it needs all 1000 bases, yet `--max-product 700` lists a product of 663 from just that copy. On the rice-sized genome with base 82001 changed, it says 20799 where 1865 do. That could talk you out of an easy PCR. It isn't listed as a bug because one of your own cases has the sentence.
2. **Gateway's attB1 and attB2 tails get no pair at the default limits, and the report doesn't blame the tail.** `--forward-tail GGGGACAAGTTTGTACAAAAAAGCAGGCT` gets "No forward primer meets the limits on its own bases" and a suggestion of `--by-product`, which can't help. The tail pairs with itself, so this bears on the open question in NOTES.md.
3. **A long difference between the repeat's copies can hide part of the repeat.** With 81401-81550 of the rice-sized genome changed to N, region 81000-81050 is in a piece of under 1,000 bases. It rightly gets no pair, but isn't told that it's in the repeat, and the heading puts the junction at 81551 and not 80593.
4. **A copy that differs by a gap of two bases doesn't count.** Take the two primers of README.md's first example, put TT after the 11th base of each, and add them to that genome, facing each other 200 bases apart. The same pair is still listed first, as unique. README.md says that such gaps aren't looked for.
5. **A copy of the repeat that's all N makes the other copy's primers unique.** With 113727-134525 of the rice-sized genome changed to N, region 90000-90100 gets pairs. The only warning is the heading's "Runs of N" row.
6. **If an option is given twice, the last one wins.** So typing `--forward-tail` for both tails puts the reverse tail on the forward primer. The heading does say "reverse none".
7. **`--by-product` is very slow at the highest tolerances.** On the rice-sized genome, `--mismatches 8` took 44 seconds, and 11 was stopped after 270. Those hardly suit primers of 18 to 26 bases.

### What was tried
- 4,000 random jobs on circles of 1 to 700 bases, with damaged copies, palindromes, simple repeats, ambiguity codes and runs of N, with and without tails and `--by-product`. A checker written apart from the program agreed on each listed pair's letters, band, Tm, pairings, closest matches, "not unique" and same products, and on the counts of ruled-out primers. No run stopped with an error.
- 3,000 planted inverted repeats, turned to lie across the file's ends, with substitutions, insertions, tandem repeats, Ns, third copies and little or nothing between the copies. Each was found whole.
- About 40 timed runs at rice's size, with wide limits, long products, ambiguous bases, tandem repeats and the genome twice over.
- Odd files (empty, cut short, doubled, CR, UTF-16, RNA, control characters in the header, a link, a folder, the program's own report), a full disk, and the edges of the region and the options.
- README.md's examples. The first showed an out-of-date closest match for its reverse primer, and the program's is the closer one.
