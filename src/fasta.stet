// Reads a genome from a FASTA file with one record, or from bare letters.
import ./dna
import ./genome { Genome }
import ./n_runs

pub type FastaError = no_bases | second_record(line: Int) | not_a_base(line: Int, column: Int)

pub fn FastaError.message(self) -> Text {
  match self {
    :no_bases => "there's no sequence in it"
    :second_record(line) => "line {line} begins a second sequence, and a genome is one circle"
    :not_a_base(line, column) =>
      "line {line}, column {column} isn't a base or an IUPAC code (the file has to be FASTA)"
  }
}

const byte_order_mark: [u8] = [0xef, 0xbb, 0xbf]

// A line ends with LF, CR LF or CR.
spec fn lines_of(text: [u8]) -> [[u8]] {
  text.replace("\r\n", "\n").replace("\r", "\n").parts('\n')
}

spec fn letters_of(line: [u8]) -> [u8] {
  line.filter(letter => not letter.is_space()).map(letter => letter.upper_ascii())
}

// All but the header and the spaces, in capitals.
spec fn sequence_of(lines: [[u8]]) -> [u8] {
  lines.flat_map(line => if line.starts_with(">") { [] } else { letters_of(line) })
}

spec fn has_one_sequence(lines: [[u8]]) -> Bool {
  every i in 0..lines.size {
    if lines[i].starts_with(">") { sequence_of(lines[..i]).size == 0 }
  }
}

pub fn parse(file: [u8]) -> Genome {
  // No base is dropped, added or changed, so positions are the file's.
  spec lines = lines_of(file.strip_prefix(byte_order_mark) else file)
  claim if succeeds { result.bases.map(base => base.letter) == sequence_of(lines) }

  // Two sequences are never joined into one circle, since no base may come before a header.
  claim if succeeds { has_one_sequence(lines) }

  // A base matches nothing just when it's in a long run of N.
  claim if succeeds {
    every position, base in result.bases {
      (base.options == 0) == n_runs.is_in_run(sequence_of(lines), position)
    }
  }

  text = (file.strip_prefix(byte_order_mark) else file).replace("\r\n", "\n").replace("\r", "\n")
  var name: Text? = none
  var bases = List<dna.Base>(), line_number = 0
  for line in text.split('\n') {
    invariant 0 <= line_number <= lines.size and _rest.remaining() == lines[line_number..]
    invariant bases.map(base => base.letter) == sequence_of(lines[..line_number])
    invariant every i in 0..line_number {
      if lines[i].starts_with(">") { sequence_of(lines[..i]).size == 0 }
    }

    line_number += 1
    if line.strip_prefix(">") is some(header) {
      if name is not none or not bases.is_empty() { fail FastaError.second_record(line_number) }
      name = header.words().first()?.utf8_lossy() else "unnamed"
      continue
    }

    for index, letter in line {
      invariant bases.map(base => base.letter)
        == sequence_of(lines[..line_number - 1]) + letters_of(line[..index])

      if letter.is_space() { continue }
      bases.push(dna.from_letter(letter) else fail FastaError.not_a_base(line_number, index + 1))
    }
  }

  if bases.is_empty() { fail FastaError.no_bases }
  Genome { name: name else "unnamed", bases: n_runs.blank_out(bases) }
}
