// primer-pairs GENOME FIRST-LAST [OPTIONS]
import cli
import io
import system
import ./fasta
import ./index { Index, WrongIndex }
import ./limits { Limits }
import ./picker
import ./region { Region }
import ./report

// Suggests PCR primer pairs around a region of a circular chloroplast genome.
data Options {
  genome: cli.FileOrDash,  // a FASTA file with one sequence, or - for standard input
  // the bases to amplify, counted from 1. If FIRST is the larger, they run across the file's ends
  region: Region,
  count: Count = 5,  // how many pairs to list
  limits: Limits,
}

type Count = Int where it >= 1

Options is cli.Cli {
  genome as "GENOME", region as "FIRST-LAST", count as "-n --count"
}

table Exit  | code: u8 {
  found     | 0
  no_pair   | 1
  bad_input | 2
  broken    | 3
}

data Stop { exit: Exit, message: Text }

// The search gets the limits, count and region that were typed, and the genome that was read.
claim before picker.pick(index, span, limits, count) {
  any cli.read<Options>(_, _, _, _, _) returned typed {
    limits == typed.limits and count == typed.count and typed.region.span_in(index.genome) == span
  }
}

claim before picker.pick(index, _, _, _) {
  any io.Reader.read_all(_, _) returned file {
    fasta.parse(file) returns genome and genome == index.genome
  }
}

// All that's printed is the report on that search, under the same limits.
claim before io.write_stdout(text) {
  any picker.pick(index, span, limits, count) returned outcome {
    text == report.write(index.genome, span, limits, count, outcome)
  }
}

claim never uses Stdout except [cli.read, cli.report, io.write_stdout]

fn run(options: Options) -> Exit fails Stop {
  file = io.reader_or_stdin(options.genome.path()).read_all() catch e {
    fail Stop { exit: :bad_input, message: "{e}" }
  }

  genome = fasta.parse(file) catch e {
    fail Stop { exit: :bad_input, message: "{options.genome.text()}: {e.message()}" }
  }

  span = options.region.span_in(genome) else fail Stop {
    exit: :bad_input,
    message: "the region {options.region} is outside the genome, which ends at {genome.size()}",
  }

  outcome = picker.pick(Index(genome), span, options.limits, options.count) catch WrongIndex {} {
    fail Stop {
      exit: :broken,
      message: "the index disagrees with the sequence, so no primer can be trusted",
    }
  }

  io.write_stdout(report.write(genome, span, options.limits, options.count, outcome)) catch e {
    fail Stop { exit: :broken, message: "the output is incomplete: {e.text()}" }
  }

  if outcome.suggestions.is_empty() { :no_pair } else { :found }
}

fn main() -> u8 {
  claim io.write_stdout.calls.size <= 1

  // Apart from --help, it exits with 0 or 1 just when a report was written, and 0 means pairs.
  claim cli.report called or (result <= 1) == (io.write_stdout returned _)
  claim every picker.pick(_, _, _, _) returned outcome {
    result == 3 or result == if outcome.suggestions.is_empty() { 1 } else { 0 }
  }

  options = cli.read<Options>("primer-pairs") catch e { return cli.report(e) }
  exit = run(options) catch stop {
    return io.report(stop.exit.code, "primer-pairs: {system.unquoted_line(stop.message)}")
  }

  exit.code
}
