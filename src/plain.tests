// A slow, plain picker, written from README.md. It works on letters and on positions counted
// from 1. It takes temperatures and pairings from chemistry.stet, which has its own checks, and
// shares nothing else with the program.
import ./chemistry { Celsius, Pairing }
import ./helpers { bases }
import ./limits { Limits }

// What the user gives the program. The tails are as they're typed, and empty if they're not.
pub data Job {
  letters: Text,
  first: Int,
  last: Int,
  limits: Limits,
  count: Int,
  forward_tail: Text = "",
  reverse_tail: Text = "",
}

pub fn Job.tails_size(self) -> Int { @forward_tail.size + @reverse_tail.size }

// The longest stretch of one tail that the other has the other strand of.
pub fn longest_run(one: Str, other: Str) -> Int {
  partner = other.upper_ascii().bytes.reversed().map(paired_letter)
  var longest = 0
  for from in 0..one.size {
    for to in from + 1..=one.size {
      if partner.contains(one[from..to].upper_ascii()) { longest = max(longest, to - from) }
    }
  }

  longest
}

fn paired_letter(letter: u8) -> u8 { "TGCANX"["ACGTNX".find(letter) else panic("not a letter")] }

pub data Place { first: Int, last: Int, strand: Text }

pub fn Place.label(self) -> Text { "{@first}-{@last} ({@strand})" }

pub fn Job.position(self, unwrapped: Int) -> Int { (unwrapped - 1).floor_mod(@letters.size) + 1 }

pub fn Job.length(self, first: Int, last: Int) -> Int {
  if first <= last { last - first + 1 } else { @letters.size - first + 1 + last }
}

fn Job.place(self, first: Int, size: Int, strand: Str) -> Place {
  Place { first: @position(first), last: @position(first + size - 1), strand }
}

// The letters at a place, from 5' to 3'.
pub fn Job.read(self, place: Place) -> List<u8> {
  laps = @letters.repeat(2)
  plus = laps.bytes[place.first - 1..place.first - 1 + @length(place.first, place.last)]
  if place.strand == "+" { return plus }
  plus.reversed().map(paired_letter)
}

// A place as a primer meets it. `dots` has a dot for each base that matches.
pub data Alignment { place: Place, dots: Text, mismatches: Int, has_gap: Bool, is_ambiguous: Bool }

// The lower, the closer. A gap counts as a mismatch, and loses a tie.
pub fn Alignment.distance(self) -> (Int, Bool) {
  (@mismatches + if @has_gap { 1 } else { 0 }, @has_gap)
}

pub fn Alignment.is_anchored(self) -> Bool { not @has_gap and @dots.ends_with("............") }

data Stretch { place: Place, letters: List<u8> }

// The runs of 10 or more Ns, in order of their first positions. Some letter has to be another.
pub fn Job.runs_of_n(self) -> List<Place> {
  laps = @letters.repeat(3)
  var runs = List<Place>()
  for first in 1..=@letters.size {
    at = @letters.size + first - 1
    size = laps.skip(at, "N") - at
    if laps[at - 1] != 'N' and size >= 10 { runs.push(@place(first, size, "+")) }
  }

  runs
}

// Every place that a primer of this size could lie against. An N that matches nothing is an X here.
fn Job.stretches(self, primer_size: Int) -> List<Stretch> {
  var letters = copy @letters.bytes
  for position in @runs_of_n().flat_map(run => @positions(run)) { letters[position - 1] = 'X' }
  searched = Job { ..self, letters: letters.utf8_lossy() }
  var all = List<Stretch>()
  for size in [primer_size, primer_size - 1, primer_size + 1] {
    for first in 1..=@letters.size {
      for strand in ["+", "-"] {
        place = @place(first, size, strand)
        all.push(Stretch { place, letters: searched.read(place) })
      }
    }
  }

  all
}

fn is_match(in_primer: u8, in_genome: u8) -> Bool { in_genome == in_primer or in_genome == 'N' }

fn dots_for(primer: [u8], letters: [u8]) -> Text {
  var dots = ""
  for i, letter in letters {
    dots.push_char(if is_match(primer[i], letter) { '.' } else { Char(letter) })
  }

  dots
}

// Each way to lay the primer against the stretch. If one is longer, any of its bases may be
// skipped.
fn align(primer: [u8], other: Stretch) -> List<Alignment> {
  letters = other.letters
  has_gap = letters.size != primer.size
  ways: List<Text> = if not has_gap {
    [dots_for(primer, letters)]
  } else if letters.size < primer.size {
    List.filled_by(primer.size, i => {
      dots_for(primer[..i], letters[..i]) + "-" + dots_for(primer[i + 1..], letters[i..])
    })
  } else {
    List.filled_by(letters.size, i => {
      extra = Char(letters[i]).lower_ascii()
      "{dots_for(primer[..i], letters[..i])}{extra}{dots_for(primer[i..], letters[i + 1..])}"
    })
  }

  ways.map(dots => {
    mismatches = dots.bytes.count(mark => mark is 'A'..='Z')
    Alignment {
      place: other.place,
      dots: dots.replace("X", "N").replace("x", "n"),
      mismatches,
      has_gap,
      is_ambiguous: letters.has('N'),
    }
  })
}

// The mismatches that remain wherever a gap falls. It only saves aligning hopeless stretches.
fn sure_mismatches(primer: [u8], letters: [u8]) -> Int {
  size = min(primer.size, letters.size)
  (primer_end, letters_end) = (primer.last_items(size), letters.last_items(size))
  var count = 0
  for i in 0..size {
    if not is_match(primer[i], letters[i]) and not is_match(primer_end[i], letters_end[i]) {
      count += 1
    }
  }

  count
}

pub fn Job.binds(self, other: Alignment) -> Bool {
  other.distance().0 <= @limits.mismatches or other.is_anchored()
}

fn Job.positions(self, place: Place) -> List<Int> {
  List.filled_by(@length(place.first, place.last), i => @position(place.first + i))
}

fn Job.overlap(self, one: Place, other: Place) -> Bool {
  taken = @positions(one)
  @positions(other).any(it => taken.has(it))
}

fn Job.is_unwanted(self, own: Place, other: Alignment) -> Bool {
  if not other.has_gap { return other.place != own }
  other.place.strand != own.strand or not @overlap(own, other.place)
}

// Every unwanted match of the primer at `own`, leaving out gaps that could be better placed.
pub fn Job.elsewhere(self, own: Place) -> List<Alignment> {
  primer = @read(own)
  @stretches(primer.size).flat_map(other => {
    ways = align(primer, other)
    fewest = ways.map(way => way.mismatches).min()
    ways.filter(way => way.mismatches == fewest and @is_unwanted(own, way))
  })
}

// A way for the primer at `own` to bind at the stretch, unless that's its own place.
fn Job.binding_at(self, own: Place, primer: [u8], other: Stretch) -> Alignment? {
  has_gap = other.letters.size != primer.size
  if has_gap and sure_mismatches(primer, other.letters) >= @limits.mismatches { return none }
  ways = align(primer, other)
  way = try ways.first_where(it => @binds(it))
  if @is_unwanted(own, way) { way } else { none }
}

fn Job.binds_elsewhere(self, own: Place, stretches: [Stretch]) -> Bool {
  primer = @read(own)
  stretches.any(other => @binding_at(own, primer, other) is not none)
}

// Its own and the others where it could bind, less those with a gap that overlap one with none.
fn Job.sites(self, own: Place, stretches: [Stretch]) -> List<Place> {
  primer = @read(own)
  others = stretches.filter_map(other => @binding_at(own, primer, other))
  gapless = [own] + others.filter(way => not way.has_gap).map(way => way.place)
  gapless + others
    .filter(way => way.has_gap)
    .map(way => way.place)
    .filter(place => not gapless.any(it => it.strand == place.strand and @overlap(it, place)))
}

// `gap` is the number of bases between the primer and the region. `gc` is in tenths of a percent,
// and `penalty` in hundredths. `tail` is in lower case. `sites` is only filled in
// with --by-product.
pub data Candidate {
  place: Place,
  gap: Int,
  tail: Text,
  letters: Text,
  tm: Celsius,
  gc: Int,
  pairing: Pairing,
  penalty: Int,
  is_unique: Bool = true,
  sites: List<Place> = [],
}

pub fn Candidate.ordered(self) -> Text { @tail + @letters }

// The sites on one side of the region, by the first limit that they break.
pub data Side {
  ambiguous: Int = 0,
  tm: Int = 0,
  gc: Int = 0,
  self_pairing: Int = 0,
  not_unique: List<Candidate> = [],
  usable: List<Candidate> = [],
}

fn Job.pairs_too_well(self, pairing: Pairing) -> Bool {
  pairing.anywhere > @limits.max_pairing or pairing.at_end > @limits.max_end_pairing
}

// `product` is the genome's part of the band.
fn Job.is_too_long(self, product: Int) -> Bool {
  product + @tails_size() > @limits.max_product or product > @letters.size
}

pub fn Job.side(self, strand: Str) -> Side {
  limits = @limits
  tail = (if strand == "+" { @forward_tail } else { @reverse_tail }).lower_ascii()
  var side = Side {}
  for size in limits.min_length..=limits.max_length {
    stretches = @stretches(size)
    for gap in 0..@letters.size {
      if @is_too_long(size + gap + @length(@first, @last) + limits.min_length) { break }
      place =
        @place(if strand == "+" { @first - gap - size } else { @last + 1 + gap }, size, strand)
      letters = Text(@read(place).utf8_lossy())
      if letters.has('N') {
        side.ambiguous += 1
        continue
      }

      tm = chemistry.melting_temperature(bases(letters))
      pairing = chemistry.pairing(bases(tail + letters), bases(tail + letters))
      strong = letters.count("G") + letters.count("C")
      gc = (2000 * strong + size) / (2 * size)
      penalty = 5 * (2 * tm.units - limits.min_tm.units - limits.max_tm.units).abs()
        + (gc - 5 * (limits.min_gc + limits.max_gc)).abs()
        + 20 * pairing.anywhere
        + 30 * pairing.at_end
      candidate = Candidate { place, gap, tail, letters, tm, gc, pairing, penalty }
      if tm < limits.min_tm or tm > limits.max_tm {
        side.tm += 1
      } else if 100 * strong < limits.min_gc * size or 100 * strong > limits.max_gc * size {
        side.gc += 1
      } else if @pairs_too_well(pairing) {
        side.self_pairing += 1
      } else if limits.by_product {
        is_unique = not @binds_elsewhere(place, stretches)
        side.usable.push(Candidate { ..candidate, is_unique, sites: @sites(place, stretches) })
      } else if @binds_elsewhere(place, stretches) {
        side.not_unique.push(candidate)
      } else {
        side.usable.push(candidate)
      }
    }
  }

  side
}

// `same` and `different` are its other products, in order of their first positions.
pub data Couple {
  forward: Candidate,
  reverse: Candidate,
  pairing: Pairing,
  penalty: Int,
  same: List<Place>,
  different: List<Place>,
}

pub fn Job.reach(self) -> Int {
  @limits.reach else if @limits.max_product > 3000 { @limits.max_product } else { 3000 }
}

fn Job.products(self, sites: [Place]) -> List<Place> {
  var products = Set<Place>()
  for plus in sites.filter(site => site.strand == "+") {
    for minus in sites.filter(site => site.strand == "-") {
      if @length(plus.first, minus.last) <= @reach() and not @overlap(plus, minus) {
        products.add(Place { first: plus.first, last: minus.last, strand: "+" })
      }
    }
  }

  products.keys().sorted_by(product => product.first)
}

fn Job.is_same(self, own: Place, other: Place) -> Bool {
  letters = @read(own)
  not letters.has('N')
    and (@read(other) == letters or @read(Place { ..other, strand: "-" }) == letters)
}

// The combinations of usable primers, by the first limit that they break.
pub data Couples {
  product: Int = 0,
  tm_difference: Int = 0,
  pairing: Int = 0,
  different_product: List<Couple> = [],
  fitting: List<Couple> = [],
}

pub fn Job.couples(self, forwards: [Candidate], reverses: [Candidate]) -> Couples {
  var couples = Couples {}
  for forward in forwards {
    for reverse in reverses {
      product = forward.letters.size
        + forward.gap
        + @length(@first, @last)
        + reverse.gap
        + reverse.letters.size
      tenths = (forward.tm.units - reverse.tm.units).abs()
      if product + @tails_size() < @limits.min_product or @is_too_long(product) {
        couples.product += 1
        continue
      }

      if tenths > @limits.max_tm_difference.units {
        couples.tm_difference += 1
        continue
      }

      pairing = chemistry.pairing(bases(forward.ordered()), bases(reverse.ordered()))
      if @pairs_too_well(pairing) {
        couples.pairing += 1
        continue
      }

      penalty = forward.penalty
        + reverse.penalty
        + 10 * tenths
        + 20 * pairing.anywhere
        + 30 * pairing.at_end
      own = Place { first: forward.place.first, last: reverse.place.last, strand: "+" }
      others = @products(forward.sites + reverse.sites).filter(other => other != own)
      same = others.filter(other => @is_same(own, other))
      different = others.filter(other => not @is_same(own, other))
      couple = Couple { forward, reverse, pairing, penalty, same, different }
      if different.is_empty() {
        couples.fitting.push(couple)
      } else {
        couples.different_product.push(couple)
      }
    }
  }

  couples
}
