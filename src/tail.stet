// Fixed bases that the user orders on a primer's 5' end. They aren't from the genome.
import ./dna { Base }

pub const longest = 40

// `bases` run from 5' to 3'.
pub data Tail { bases: List<Base> }
  where 1 <= bases.size <= longest, bases.all(base => base.is_known())

pub Tail is Shown, FromText {
  misfit = "must be 1 to 40 of A, C, G and T"

  fn text(self) -> Text { dna.spell(@bases).lower_ascii() }

  fn read(text: Str) -> Tail? {
    bases = text.bytes.filter_map(dna.from_letter)
    if bases.size < text.size { return none }
    if not (1 <= bases.size <= longest and bases.all(base => base.is_known())) { return none }
    Tail { bases }
  }
}
