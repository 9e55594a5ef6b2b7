// Bases, and the other strand of a sequence.

// The four bases and the IUPAC ambiguity codes. `options` has a bit for each of A, C, G and T that
// a code may stand for. `blank` is an N in a long run, which matches nothing (see n_runs.stet).
pub table Base | letter: u8 | options: u8 {
  a            | 'A'        | 0b0001
  c            | 'C'        | 0b0010
  g            | 'G'        | 0b0100
  t            | 'T'        | 0b1000
  m            | 'M'        | 0b0011
  r            | 'R'        | 0b0101
  w            | 'W'        | 0b1001
  s            | 'S'        | 0b0110
  y            | 'Y'        | 0b1010
  k            | 'K'        | 0b1100
  v            | 'V'        | 0b0111
  h            | 'H'        | 0b1011
  d            | 'D'        | 0b1101
  b            | 'B'        | 0b1110
  n            | 'N'        | 0b1111
  blank        | 'N'        | 0b0000
}

pub table complement(base: Base) -> Base {
  :a     => :t
  :c     => :g
  :g     => :c
  :t     => :a
  :m     => :k
  :r     => :y
  :w     => :w
  :s     => :s
  :y     => :r
  :k     => :m
  :v     => :b
  :h     => :d
  :d     => :h
  :b     => :v
  :n     => :n
  :blank => :blank
}

claim complement(:a) == :t and complement(:c) == :g
claim every base: Base { complement(complement(base)) == base }

pub fn Base.is_known(self) -> Bool { self is :a | :c | :g | :t }

// Whether it may stand for more than one base.
pub fn Base.is_ambiguous(self) -> Bool { not @is_known() and self != :blank }

// Whether the two may be the same base. An ambiguity code matches all that it may stand for.
pub fn may_match(one: Base, other: Base) -> Bool {
  claim if one.is_known() and other.is_known() { result == (one == other) }
  claim if one == :blank or other == :blank {
    not result
  } else if one == :n or other == :n {
    result
  }

  (one.options & other.options) != 0
}

// It makes no difference which strand two bases are compared on.
claim every one: Base, other: Base {
  may_match(one, other) == may_match(complement(one), complement(other))
}

// The other strand, read from its own 5' end.
pub fn reverse_complement(bases: [Base]) -> List<Base> {
  claim result.size == bases.size
  claim every i in 0..bases.size { result[i] == complement(bases[bases.size - 1 - i]) }

  List.filled_by(bases.size, i => complement(bases[bases.size - 1 - i]))
}

claim Base.a.letter == 'A'
  and Base.c.letter == 'C'
  and Base.g.letter == 'G'
  and Base.t.letter == 'T'

pub fn from_letter(letter: u8) -> Base? {
  claim if result is some(base) { base.letter == letter.upper_ascii() and base != :blank }

  Base.all.first_where(base => base.letter.lower_ascii() == letter.lower_ascii())
}

pub fn spell(bases: [Base]) -> Text {
  claim result.size == bases.size and every i in 0..bases.size { result[i] == bases[i].letter }

  var text = ""
  for base in bases { text.push_char(Char(base.letter)) }
  text
}
