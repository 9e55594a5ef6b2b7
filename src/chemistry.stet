// Estimates of how a primer behaves in a tube, from its bases alone.
import ./dna { Base, complement }

// Temperatures are rounded once, so that limits apply to the very number that's printed.
pub type Celsius = Decimal(1)

pub const formula =
  "nearest neighbor (SantaLucia 1998), 50 nM primer, 50 mM K+, 1.5 mM Mg2+, 0.6 mM dNTP"

const primer_molar = 50e-9
const gas_constant = 1.987  // in cal/(K mol)

// Magnesium that isn't bound to dNTPs counts as sodium, by von Ahsen and others (2001).
const sodium_molar = (50.0 + 120.0 * F64(1.5 - 0.6).sqrt()) / 1000.0

// The enthalpy in kcal/mol and the entropy in cal/(K mol) of two neighbors, from 5' to 3'.
table stacking(first: Base, second: Base) -> (F64, F64) {
  :a | :a => (-7.9, -22.2)
  :a | :c => (-8.4, -22.4)
  :a | :g => (-7.8, -21.0)
  :a | :t => (-7.2, -20.4)
  :c | :a => (-8.5, -22.7)
  :c | :c => (-8.0, -19.9)
  :c | :g => (-10.6, -27.2)
  :c | :t => (-7.8, -21.0)
  :g | :a => (-8.2, -22.2)
  :g | :c => (-9.8, -24.4)
  :g | :g => (-8.0, -19.9)
  :g | :t => (-8.4, -22.4)
  :t | :a => (-7.2, -21.3)
  :t | :c => (-8.2, -22.2)
  :t | :g => (-8.5, -22.7)
  :t | :t => (-7.9, -22.2)
  _  | _  => panic("a primer has no ambiguous bases")
}

// The same, for each of a duplex's two ends.
fn initiation(base: Base) -> (F64, F64) {
  if base is :g | :c { (0.1, -2.8) } else { (2.3, 4.1) }
}

pub fn melting_temperature(bases: [Base]) -> Celsius {
  require bases.size >= 2, bases.all(base => base.is_known())

  var terms: List<(F64, F64)> = [initiation(bases[0]), initiation(bases[bases.size - 1])]
  for i in 1..bases.size { terms.push(stacking(bases[i - 1], bases[i])) }

  // A palindrome is its own partner, which changes both the entropy and the concentration.
  (symmetry, molar) = if bases == dna.reverse_complement(bases) {
    (-1.4, primer_molar)
  } else {
    (0.0, primer_molar / 4.0)
  }

  salt = 0.368 * F64(bases.size - 1) * sodium_molar.ln()
  enthalpy = 1000.0 * terms.sum(term => term.0)
  entropy = terms.sum(term => term.1) + symmetry + salt
  kelvin = enthalpy / (entropy + gas_constant * molar.ln())
  Celsius.from_float(kelvin - 273.15, :half_up) else panic("the divisor is well below zero")
}

pub fn gc_count(bases: [Base]) -> Size { bases.count(base => base is :g | :c) }

// The longest runs of consecutive base pairs that two primers can form. A run that includes a 3'
// end matters more, since the polymerase can extend it into a primer dimer.
pub data Pairing { anywhere: Size, at_end: Size }

// The `size` bases that end at `one[i]` pair with those that begin at `other[j]`.
spec fn is_run(one: [Base], other: [Base], i: Int, j: Int, size: Int) -> Bool {
  0 < size
    and size - 1 <= i < one.size
    and 0 <= j <= other.size - size
    and every k in i - size + 1..i + 1 { one[k] == complement(other[i + j - k]) }
}

// Of the runs that begin at `other[j]` and end before `one[end]`, none is longer than `longest`,
// and none that ends just before is longer than `latest`.
spec fn bounds_runs(
  latest: Int,
  longest: Int,
  one: [Base],
  other: [Base],
  end: Int,
  j: Int,
) -> Bool {
  latest <= longest <= max(0, other.size - j) and every i: Int, size: Int {
    if is_run(one, other, i, j, size) and i < end {
      size <= longest and if i == end - 1 { size <= latest }
    }
  }
}

// No run is longer than `found` says.
pub spec fn covers_runs(found: Pairing, one: [Base], other: [Base]) -> Bool {
  every i: Int, j: Int, size: Int {
    if is_run(one, other, i, j, size) {
      size <= found.anywhere
        and if i == one.size - 1 or j + size == other.size { size <= found.at_end }
    }
  }
}

// There's a run of just that size, or the size is 0.
pub spec fn has_run(one: [Base], other: [Base], size: Int) -> Bool {
  size == 0 or any i: Int, j: Int { is_run(one, other, i, j, size) }
}

pub spec fn is_longest_run(one: [Base], other: [Base], longest: Int) -> Bool {
  has_run(one, other, longest) and every i: Int, j: Int, size: Int {
    if is_run(one, other, i, j, size) { size <= longest }
  }
}

// Any primer fits in a row of this many bytes, with its tail. Most fit in a short row, which is
// quicker.
pub const row_size = 128
const short_row_size = 64

// For a primer with itself, this covers the stem of any hairpin too.
pub fn pairing(one: [Base], other: [Base]) -> Pairing {
  require other.size <= row_size

  // It never understates a run, so a pair within the limits has no longer one.
  claim covers_runs(result, one, other)

  // Nor does it overstate the longest.
  claim has_run(one, other, result.anywhere)

  if other.size <= short_row_size {
    pairing_in_row<short_row_size>(one, other)
  } else {
    pairing_in_row<row_size>(one, other)
  }
}

// Tries each base of `one` against all of `other` at once. Explaining why there's no pair calls it
// millions of times, so its loops are kept simple enough to be vectorized.
simd fn pairing_in_row<width>(one: [Base], other: [Base]) -> Pairing {
  require other.size <= width
  claim covers_runs(result, one, other)
  claim has_run(one, other, result.anywhere)

  // No base has these options, so nothing pairs past the end of `other`.
  var partners = [u8(255); width]
  for j, base in other { partners[j] = complement(base).options }

  // The strands are antiparallel, so as `one` goes on, a run moves from `other[j + 1]` to
  // `other[j]`. `runs` has those that end at the latest base of `one`.
  var runs = [u8(0); width + 1], longest = [u8(0); width]
  for i, base in one {
    invariant runs[width] == 0
    invariant every k in 0..width { runs[k] == 0 or is_run(one, other, i - 1, k, runs[k]) }
    invariant every k in 0..width { has_run(one, other, longest[k]) }

    for j in 0..width {
      // The row has taken in this base up to `j`, and from there on is still a base behind.
      invariant every k in 0..j { bounds_runs(runs[k], longest[k], one, other, i + 1, k) }
      invariant every k in j..width { bounds_runs(runs[k], longest[k], one, other, i, k) }
      invariant every k in j..width { runs[k] == 0 or is_run(one, other, i - 1, k, runs[k]) }

      prove every size: Int {
        if is_run(one, other, i, j, size) {
          partners[j] == base.options and size <= runs[j + 1] + 1
        }
      } by {
        prove size == 1 or is_run(one, other, i - 1, j + 1, size - 1)
      }

      prove if partners[j] == base.options { is_run(one, other, i, j, runs[j + 1] + 1) }

      runs[j] = if partners[j] == base.options { runs[j + 1] + 1 } else { 0 }
      longest[j] = max(longest[j], runs[j])
    }
  }

  var anywhere: u8 = 0, at_end: u8 = 0
  for j in 0..width {
    invariant every k in 0..j {
      longest[k] <= anywhere
        and runs[k] <= at_end
        and if k + longest[k] == other.size { longest[k] <= at_end }
    }

    anywhere = max(anywhere, longest[j])
    at_end = max(at_end, if j + longest[j] == other.size { longest[j] } else { runs[j] })
  }

  Pairing { anywhere, at_end }
}

// A run between two tails is still there when each has a primer after it.
pub proof fn keeps_run(
  one_tail: [Base],
  other_tail: [Base],
  one: [Base],
  other: [Base],
  size: Int,
) {
  require one.starts_with(one_tail), other.starts_with(other_tail)
  require has_run(one_tail, other_tail, size)
  claim has_run(one, other, size)
}
