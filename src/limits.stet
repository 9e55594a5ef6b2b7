// What the user asks of a pair. Every limit includes its own value.
//
// A product has two sizes. Its band has any tails, and is what the user limits and is shown. Its
// genome part leaves them out, and is what the search works with.
import cli
import ./chemistry { Celsius }
import ./dna { Base }
import ./genome { Genome, Strand }
import ./tail { Tail }

// A primer has to hold the 3' anchor, and the temperature formula isn't meant for longer ones.
pub type Length = Int where 12 <= it <= 60
pub type Temperature = Celsius where 0 <= it <= 100
pub type Percent = Int where 0 <= it <= 100

// The index needs a base that matches, even in the shortest primer.
pub type Tolerance = Int where 0 <= it <= 11

pub data Limits {
  min_length: Length = 18,             // the shortest primer, in bases
  max_length: Length = 26,             // the longest primer
  min_tm: Temperature = 57,            // the lowest melting temperature, in degrees C
  max_tm: Temperature = 63,            // the highest melting temperature
  max_tm_difference: Temperature = 3,  // how far apart a pair's temperatures may be
  min_gc: Percent = 35,                // the lowest GC content, in percent
  max_gc: Percent = 65,                // the highest GC content
  min_product: Size = 100,             // the shortest product, with both primers and any tails
  max_product: Size = 1000,            // the longest product, in bases
  // the most base pairs in a row that a primer may form with itself or its partner, tails included
  max_pairing: Size = 7,
  max_end_pairing: Size = 4,  // the same, for a run that includes a 3' end
  // a primer isn't unique if another site has this many mismatches or fewer
  mismatches: Tolerance = 3,
  // a primer needn't be unique, but a pair may make no different product
  by_product: Bool = false,
  // the longest product that --by-product looks for (3000 by default, or --max-product if that's
  // larger)
  reach: Size? = none,
  forward_tail: Tail? = none,  // bases to order in front of the forward primer, from 5' to 3'
  reverse_tail: Tail? = none,  // the same, for the reverse primer
}
  where min_length <= max_length, "--min-length is above --max-length",
    min_tm <= max_tm, "--min-tm is above --max-tm",
    min_gc <= max_gc, "--min-gc is above --max-gc",
    min_product <= max_product, "--min-product is above --max-product",
    reach is not some(most) or (by_product and most >= max_product),
    "--reach needs --by-product, and can't be below --max-product"

pub Limits is cli.Cli {
  forward_tail as "--forward-tail BASES", reverse_tail as "--reverse-tail BASES"
}

// Forward primers are on the plus strand. It's empty if that side's primers have no tail.
pub fn Limits.tail_on(self, strand: Strand) -> List<Base> {
  given = if strand == :plus { @forward_tail } else { @reverse_tail }
  given?.bases else []
}

// How much longer the tails make a band.
pub fn Limits.tails_size(self) -> Size { @tail_on(:plus).size + @tail_on(:minus).size }

pub data SizeRange { shortest: Int, longest: Int }

// The sizes that a product's genome part may have, if its band is to be within the limits. It can't
// go around the circle more than once. Long tails may leave it no size at all.
pub fn Limits.genome_part(self, genome: Genome) -> SizeRange {
  tails = @tails_size()
  SizeRange { shortest: @min_product - tails, longest: min(@max_product - tails, genome.size()) }
}

// The longest run of base pairs between the tails on two strands, which may be the same. Any
// primers with those tails have it too.
pub fn Limits.tail_run(self, one: Strand, other: Strand) -> Size {
  claim chemistry.is_longest_run(@tail_on(one), @tail_on(other), result)

  chemistry.pairing(@tail_on(one), @tail_on(other)).anywhere
}

// The tails alone break --max-pairing, so every pair would.
pub fn Limits.has_clashing_tails(self) -> Bool {
  @tail_run(:plus, :plus) > @max_pairing
    or @tail_run(:minus, :minus) > @max_pairing
    or @tail_run(:plus, :minus) > @max_pairing
}

pub fn Limits.product_reach(self) -> Size {
  claim result >= @max_product

  @reach else max(3000, @max_product)
}
