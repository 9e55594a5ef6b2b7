// An invented genome of 12,000 bases with planted repeats. examples/invented.fasta is a copy of it.
//
//   1001-1300    is repeated exactly at 4001-4300
//   2001-2300    is repeated on the other strand at 5001-5300, with every 12th base changed
//   11851-150    runs across the file's ends, and is repeated exactly at 3001-3300
//   6001-6300    has only A and T
//   7001-9000    is the inverted repeat, whose other copy is 9501-11500
import random
import ./dna { Base, complement, reverse_complement }
import ./genome { Genome }
import ./helpers { circle_of }

// These are 40% GC, about as in rice's chloroplast.
pub fn random_bases(seed: Int, size: Size) -> List<Base> {
  pool: List<Base> = [:a, :a, :a, :t, :t, :t, :c, :c, :g, :g]
  var rng = random.new(seed), bases = List<Base>()
  for _ in 0..size { bases.push(pool[rng.below(pool.size)]) }
  bases
}

// These three are for a test that draws a whole case from one generator.
pub fn draw_seed(edit rng: random.Rng) -> Int { rng.below(1 << 30) }

pub fn draw_bases(edit rng: random.Rng, size: Size) -> List<Base> {
  random_bases(draw_seed(edit rng), size)
}

pub fn draw_bases_between(edit rng: random.Rng, fewest: Size, most: Size) -> List<Base> {
  seed = draw_seed(edit rng)
  random_bases(seed, rng.between(fewest, most))
}

// Random bases with three As at each end, which keep a repeat beside them from running on by
// chance.
pub fn spacer(seed: Int, size: Size) -> List<Base> {
  List.filled(3, Base.a) + random_bases(seed, size - 6) + List.filled(3, Base.a)
}

const usual_spacer = spacer(6, 300)

// A circle with an inverted repeat whose copies are `one` and `other`, read from the same end.
pub fn with_copies(
  one: [Base],
  other: [Base],
  before: [Base] = usual_spacer,
  between: [Base] = usual_spacer,
) -> Genome {
  circle_of(before + one + between + reverse_complement(other))
}

pub fn plant(edit bases: [Base], start: Int, stretch: [Base]) {
  for i, base in stretch { bases[(start + i) % bases.size] = base }
}

// The same circle, in a file that begins at `start`.
pub fn rotated(ring: Genome, start: Int) -> Genome {
  Genome { ..ring, bases: ring.bases[start..] + ring.bases[..start] }
}

pub fn invented_genome() -> Genome {
  var bases = random_bases(1, 12_000)
  plant(edit bases, 4000, copy bases[1000..1300])
  plant(edit bases, 5000, reverse_complement(bases[2000..2300]))
  for i in 5005..5300 by 12 { bases[i] = complement(bases[i]) }
  plant(edit bases, 11_850, copy bases[3000..3300])
  for i in 6000..6300 {
    bases[i] = if bases[i] is :a | :g { :a } else { :t }
  }

  plant(edit bases, 9500, reverse_complement(bases[7000..9000]))

  // Keep the inverted repeat from running on by chance, so that it ends just where it's planted.
  for i in 0..3 {
    bases[11_500 + i] = bases[6999 - i]
    bases[9499 - i] = bases[9000 + i]
  }

  Genome { name: "invented", bases }
}
