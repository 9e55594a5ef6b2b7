// Short ways to write sequences and places in tests.
import ./dna { Base }
import ./genome { Genome, Site, Span }

pub type Known = Base where it.is_known()

pub fn bases(letters: Str) -> List<Base> {
  letters.bytes.map(letter => dna.from_letter(letter) else panic("not a base"))
}

pub fn circle_of(sequence: [Base]) -> Genome { Genome { name: "test", bases: sequence } }
pub fn circle(letters: Str) -> Genome { circle_of(bases(letters)) }
pub fn plus(start: Int, size: Size) -> Site { Site { span: Span { start, size }, strand: :plus } }
pub fn minus(start: Int, size: Size) -> Site { Site { span: Span { start, size }, strand: :minus } }
