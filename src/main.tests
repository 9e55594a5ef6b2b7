// These tests run the real main, and the real Go index, on a simulated machine.
import server/scenarios { CommandResult, run_command }
import ./invented { invented_genome }
import ./suffix_array { SuffixArrays }

const example: [u8] = embed "../examples/invented.fasta"
const testdata = embed "../testdata/"

const by_product = "--max-product 200 --by-product"
const m13_tails = "--forward-tail TGTAAAACGACGGCCAGT --reverse-tail CAGGAAACAGCTATGACC"

const gateway_tails =
  "--forward-tail GGGGACAAGTTTGTACAAAAAAGCAGGCT --reverse-tail GGGGACCACTTTGTACAAGAAAGCTGGGT"

fn with_tool(scene: fn()) {
  scenarios.run(main, autostart: false, files: [("genome", example.utf8_lossy())], scene)
}

fn refusal(message: Str) -> CommandResult {
  CommandResult { exit_code: 2, stderr: "primer-pairs: {message}\n" }
}

fn test_file(name: Str) -> Text {
  (_, contents) = testdata.first_where(file => file.0 == name) else panic("no such file")
  contents.utf8_lossy()
}

// The report on testdata/NAME.fasta has to be testdata/NAME.txt, unless another `genome` is named.
fn check_report(name: Str, arguments: Str, exit_code: u8 = 0, count: Int = 1, genome: Str? = none) {
  with_tool(() => {
    expect run_command("- {arguments} -n {count}", input: test_file("{genome else name}.fasta"))
      == CommandResult { exit_code, stdout: test_file("{name}.txt") }
  })
}

// ---- Input and output ----

test "the example file is the invented genome" { expect fasta.parse(example) == invented_genome() }

test "a whole report, from a file or from standard input" with scenarios {
  with_tool(() => {
    expected = CommandResult { stdout: test_file("two_pairs.txt") }
    expect run_command("genome 501-600 -n 2") == expected
    expect run_command("- 501-600 -n 2", input: example.utf8_lossy()) == expected
  })
}

test "a region may run across the file's ends" with scenarios {
  with_tool(() => {
    result = run_command("genome 11951-50 --max-product 500")
    expect result.exit_code == 0
    expect result.stdout.contains("11951-50, 100 bases, across the file's ends")
  })
}

test "bare letters in lower case are read, and a list that runs out says so" with scenarios {
  check_report("lower_case", "151-200 --max-product 130", count: 5)
}

// ---- Explaining why there's no pair ----

test "primers and pairs are counted by the first limit that they break" with scenarios {
  tm = "--min-tm 55.5 --max-tm 61.5 --max-tm-difference 0.2"
  gc = "--min-gc 40 --max-gc 60"
  product = "--min-product 138 --max-product 140"
  pairing = "--max-pairing 4 --max-end-pairing 1"
  check_report("every_limit", "151-210 {tm} {gc} {product} {pairing}", exit_code: 1, count: 5)
}

test "each side that has no usable primer gets its own reason" with scenarios {
  check_report("both_sides_fail", "151-210 --max-product 150", exit_code: 1, count: 5)
}

test "a region that's typed backward may leave no room on the circle" with scenarios {
  check_report("no_room_on_circle", "70-51", exit_code: 1, count: 5, genome: "small_circle")
}

// ---- Refusals and errors ----

test "bad input is refused with its reason" with scenarios {
  with_tool(() => {
    expect run_command("missing 1-2") == refusal("\"missing\": no such file or folder")
    expect run_command("- 1-2", input: ">a\nAC\n>b\nGT\n")
      == refusal("-: line 3 begins a second sequence, and a genome is one circle")
    expect run_command("- 1-2", input: ">a\n") == refusal("-: there's no sequence in it")
    expect run_command("- 1-2", input: ">a\nAC-GT\n")
      == refusal("-: line 2, column 3 isn't a base or an IUPAC code (the file has to be FASTA)")
    expect run_command("genome 1-12001")
      == refusal("the region 1-12001 is outside the genome, which ends at 12000")
    expect run_command("genome 0-5")
      == refusal("FIRST-LAST must be two positions, counted from 1, as in 54095-54600 (see --help)")
    expect run_command("genome 1-5 --min-tm 70")
      == refusal("--min-tm is above --max-tm (see --help)")
  })
}

test "a limit that can't be kept as it's typed is refused, and not adjusted" with scenarios {
  (option, message) = each(
    ("--min-length 27", "--min-length is above --max-length"),
    ("--min-gc 66", "--min-gc is above --max-gc"),
    ("--min-product 1001", "--min-product is above --max-product"),
    ("--min-tm 57.04", "--min-tm has to be a number with at most 1 decimal places"),
    ("--min-gc 35.5", "--min-gc has to be an integer"),
    ("--mismatches 12", "--mismatches must be 0 to 11"),
    ("--by-product --reach 999", "--reach needs --by-product, and can't be below --max-product"),
    ("--reach 3000", "--reach needs --by-product, and can't be below --max-product"),
  )
  with_tool(() => {
    expect run_command("genome 501-600 {option}") == refusal("{message} (see --help)")
  })
}

test "a tail that isn't 1 to 40 of A, C, G and T is refused by its option's name" with scenarios {
  option = each("--forward-tail", "--reverse-tail")
  tail: Text = each("TGTAAAACGNCGGCCAGT", "AC".repeat(20) + "A", "")
  with_tool(() => {
    expect run_command("genome 201-264 {option}={tail}")
      == refusal("{option} must be 1 to 40 of A, C, G and T (see --help)")
  })
}

test "a wrong answer from the index stops the run" with scenarios {
  with_tool(() => {
    SuffixArrays.lookup.answer_next([-1])
    expect run_command("genome 501-600") == CommandResult {
      exit_code: 3,
      stderr: "primer-pairs: the index disagrees with the sequence, so no primer can be trusted\n",
    }
  })
}

// ---- Matches with a gap ----

test "a primer that matches the repeat's other copy but for a gap isn't offered" with scenarios {
  check_report("gap_in_repeat", "701-760 --max-product 160", exit_code: 1)
}

test "a match with a gap that's beyond the tolerance is shown as the closest" with scenarios {
  (name, tolerance) =
    each(("three_mismatches_and_a_gap", 3), ("gap_across_ends", 3), ("gap_at_zero_tolerance", 0))
  check_report(name, "201-260 --max-product 160 --mismatches {tolerance}")
}

// ---- Runs of N ----

test "100 Ns far from the region get a warning, and don't rule out every primer" with scenarios {
  check_report("draft_assembly", "101-160 --max-product 160")
}

test "runs of 10 Ns are named, also across the file's ends, and 9 still match" with scenarios {
  check_report("runs_of_n", "201-260 --max-product 160")
}

test "a site that overlaps a run of N can still bind" with scenarios {
  limits = "--min-length 20 --max-length 20 --max-product 100"
  check_report("site_overlaps_run", "101-160 {limits}", exit_code: 1)
}

// ---- The inverted repeat ----

test "a region inside the inverted repeat gets an explanation, and exit code 1" with scenarios {
  with_tool(() => {
    expect run_command("genome 7901-8000")
      == CommandResult { exit_code: 1, stdout: test_file("inside_repeat.txt") }
  })
}

test "a product that spans one copy of the repeat has unique primers" with scenarios {
  check_report("unique_in_repeat", "1051-1150 --min-length 22 --max-length 22 --max-product 1100")
}

test "a tandem repeat at a junction doesn't move it" with scenarios {
  limits = "--min-length 20 --max-length 20 --max-product 120"
  check_report("tandem_at_junction", "2986-2995 {limits}", exit_code: 1)
}

test "a longer tandem unit doesn't get the inverted repeat listed twice" with scenarios {
  check_report("longer_tandem", "2981-2995 --reverse-tail gcggccgc {by_product}", exit_code: 1)
}

// ---- Other products, with --by-product ----

test "a junction gets a pair with one primer that isn't unique" with scenarios {
  check_report("junction", "3181-3220 {by_product}")
}

test "a same product is listed, also across the file's ends" with scenarios {
  check_report("same_in_repeat", "4181-4220 {by_product}", count: 2)
  check_report("direct_repeat", "1501-1540 {by_product} --reach 300")
}

test "if the repeat's copies differ in the region, the different product is named" with scenarios {
  check_report("copies_differ", "3681-3720 {by_product}", exit_code: 1)
}

test "one primer outside the repeat is enough to amplify just one copy" with scenarios {
  limits = "--min-length 20 --max-length 22 --max-product 270 --by-product --reach 300"
  check_report("one_copy", "751-790 {limits}", count: 5)
}

test "one more base of reach rules out a primer that makes a product alone" with scenarios {
  reach = each(3253, 3254)
  check_report("reach_{reach}", "4181-4220 {by_product} --reach {reach}", genome: "mirror_image")
}

test "a copy with an ambiguous base is a different product" with scenarios {
  check_report("ambiguous_copy", "201-240 {by_product} --reach 200", exit_code: 1)
}

// ---- Tails, and the band that they make ----

test "each primer is printed with its own tail, and the band has both" with scenarios {
  check_report(
    "both_tails",
    "201-264 {m13_tails} --min-length 20 --max-length 20 --max-product 200",
  )
}

test "either tail may be given alone, in either case" with scenarios {
  limits = "--min-length 20 --max-length 21 --max-product 200"
  check_report("forward_tail", "470-33 --forward-tail acGAacAC {limits}", count: 2)
  check_report("reverse_tail", "201-264 --reverse-tail GTTTCTT --max-product 200")
}

test "a tail may have 40 bases" with scenarios {
  tail = "AACACCACAACCACACAACACCAACAACCACACCAACACA"
  check_report("longest_tail", "201-264 --forward-tail {tail} --max-product 230")
}

test "with tails, a same product is still at the genome's positions" with scenarios {
  tails = "--forward-tail ACACCA --reverse-tail C"
  check_report("tails_by_product", "121-184 {tails} {by_product} --reach 300")
}

test "the limits on a product's length apply to the band, with its tails" with scenarios {
  (limits, is_listed) = each(
    ("--max-product 198", true),
    ("--max-product 197", false),
    ("--min-product 198 --max-product 200", true),
    ("--min-product 199 --max-product 200", false),
  )
  with_tool(() => {
    result = run_command(
      "- 201-264 {m13_tails} --min-length 20 --max-length 20 {limits}",
      input: test_file("both_tails.fasta"),
    )
    expect result.stdout.contains("Tails")
    expect result.stdout.contains("198 bases with tails at 131-292") == is_listed
  })
}

test "a band may have the whole circle and its tail, but not a base more" with scenarios {
  (band, exit_code) = each((240, u8(0)), (241, u8(1)))
  arguments = "21-70 --forward-tail {"AC".repeat(20)} --min-product {band}"
  check_report("band_of_{band}", arguments, exit_code, genome: "small_circle")
}

// ---- Tails that pair ----

test "tails that pair with each other get no pair, unless the limit allows it" with scenarios {
  arguments = "genome 501-600 --max-product 300 --forward-tail AACACCACAA --reverse-tail TTGTGGTGTT"
  with_tool(() => {
    refused = run_command("{arguments} --max-pairing 9")
    expect refused.exit_code == 1
      and refused.stdout.contains("pair with each other in a run of 10,")
    expect run_command("{arguments} --max-pairing 10 -n 1").stdout.contains(", pairing 10/")
  })
}

test "each way that the tails alone break --max-pairing is named, with its run" with scenarios {
  check_report("gateway_tails", "201-264 {gateway_tails}", exit_code: 1, genome: "both_tails")
  tails = "--forward-tail TGTAAAACGACGGCCAGT --reverse-tail ACTGGCCGTCGTTTTACA"
  check_report("tails_pair", "201-264 {tails}", exit_code: 1, genome: "both_tails")
}

test "a tail's run may equal --max-pairing" with scenarios {
  (most, exit_code) = each((9, u8(1)), (10, u8(0)))
  limits = "--max-pairing {most} --min-length 20 --max-length 20 --max-product 230"
  check_report(
    "gateway_pairing_{most}",
    "201-264 {gateway_tails} {limits}",
    exit_code,
    genome: "both_tails",
  )
}

test "a lack of room is explained in place of a tail that pairs with itself" with scenarios {
  arguments = "201-264 --reverse-tail GCGGCCGC --max-product 107"
  check_report("tail_without_room", arguments, exit_code: 1, genome: "both_tails")
}
