// Fixed bases that the user orders on a primer's 5' end. They aren't from the genome.
import ./dna { Base }

pub const longest = 40

// `bases` run from 5' to 3'.
pub data Tail { bases: List<Base> }
  where 1 <= bases.size <= longest, bases.all(base => base.is_known())

pub Tail is Shown, FromText {
  misfit = "must be 1 to 40 of A, C, G and T"

  fn text(self) -> Text {
    claim result.size == @bases.size
    claim every i, base in @bases { result[i] == base.letter.lower_ascii() }

    dna.spell(@bases).lower_ascii()
  }

  fn read(text: Str) -> Tail? {
    claim (result is not none)
      == (1 <= text.size <= 40
        and every letter in text.bytes { letter.upper_ascii() is 'A' | 'C' | 'G' | 'T' })

    // What's shown is what was typed, with no base dropped, changed or moved.
    claim if result is some(tail) {
      tail.text().size == text.size
        and every i in 0..text.size { tail.text()[i] == text[i].lower_ascii() }
    }

    if not (1 <= text.size <= longest) { return none }
    var bases = List<Base>()
    for letter in text.bytes {
      base = try dna.from_letter(letter)
      if not base.is_known() { return none }
      bases.push(base)
    }

    Tail { bases }
  }
}
