// Where a long stretch has a copy that differs, millions of pairs make a different product from it.
// This rules those out in bulk, and leaves each forward primer a shortlist of reverse ones. It only
// saves time, since the screen would rule out each of those pairs too.
import ./dna { Base, complement }
import ./genome { Genome, Site, Span, Strand }
import ./pairs { Candidates }
import ./primers { Primer }
import ./products
import ./screen { Screen }
import ./sites

// A shortlist takes about as long to make as a forward primer does to try. So a copy only gets one
// if it has at least one in this many of them, which a site that's there by chance seldom does.
const rarest_share = 200

// Enough bases from the end of a product that no other is likely to begin with them by chance.
const opening_size = 20

// Where a copy of the file's strand lies: it's on `strand`, and `shift` bases further along.
data Echo { strand: Strand, shift: Int }

const itself = Echo { strand: :plus, shift: 0 }

// Where the span is, in positions that count up from 5' to 3' on the strand.
fn along(strand: Strand, span: Span) -> Span {
  if strand == :plus { span } else { Span { start: -span.end(), size: span.size } }
}

// The strand's base at one of those positions.
fn base_along(genome: Genome, strand: Strand, position: Int) -> Base {
  if strand == :plus { genome.at(position) } else { complement(genome.at(-1 - position)) }
}

// The file's base at the position is ambiguous, or the copy has another in its place.
fn Echo.differs_at(self, genome: Genome, position: Int) -> Bool {
  base = genome.at(position)
  not base.is_known() or base != base_along(genome, @strand, position + @shift)
}

// The copy that each of a forward primer's other sites would be part of.
fn echoes(screen: Screen, forward: Primer) -> List<Echo> {
  screen.sites_of(forward)
    .map(site => echo_at(screen.genome, forward, site))
    .filter(it => it != itself)
}

fn echo_at(genome: Genome, forward: Primer, site: Site) -> Echo {
  shift = genome.wrap(along(site.strand, site.span).start - forward.site.span.start)
  Echo { strand: site.strand, shift }
}

// A position at which a copy differs.
data Fork { echo: Echo, position: Int }

// The nearest on each side of `middle`, within `distance`.
fn forks_around(genome: Genome, echo: Echo, middle: Int, distance: Int) -> List<Fork> {
  var forks = List<Fork>()
  for (from, step) in [(middle - 1, -1), (middle, 1)] {
    for i in 0..distance {
      if not echo.differs_at(genome, from + step * i) { continue }
      forks.push(Fork { echo, position: from + step * i })
      break
    }
  }

  forks
}

// For each forward primer, forks in the copy that has the most of them. It only affects the speed.
fn forks_to_try(screen: Screen, forwards: [Primer]) -> List<List<Fork>> {
  claim result.size == forwards.size

  var shares = Map<Echo, Int>()
  for forward in forwards {
    for echo in echoes(screen, forward) { shares.increment(echo) }
  }

  // Looking from beside the region lets most of a copy's primers have the same fork.
  middle = forwards.map(forward => forward.site.span.end()).max() else return []
  var known = Map<Echo, List<Fork>>()
  forwards.map(forward => {
    counted = echoes(screen, forward).map(echo => (echo, shares.get(echo) else 0))
    (echo, share) = counted.max_by(it => it.1) else return []
    if share * rarest_share < forwards.size { return [] }
    known.get_or_insert_by(
      echo,
      () => forks_around(screen.genome, echo, middle, screen.genome_part.longest),
    )
  })
}

fn opening(genome: Genome, site: Site) -> List<Base> {
  List.filled_by(opening_size, offset => genome.base_in(site, offset))
}

// How each of the forward primers' products begins.
type Openings = Set<List<Base>>

spec fn has_opening(openings: Openings, genome: Genome, start: Int) -> Bool {
  any letters in openings {
    letters.size == opening_size and every i in 0..opening_size {
      letters[i] == genome.bases[(start + i).floor_mod(genome.bases.size)]
    }
  }
}

fn openings_of(genome: Genome, forwards: [Primer]) -> Openings {
  claim every forward in forwards { has_opening(result, genome, forward.site.span.start) }

  Set.of(forwards.map(forward => opening(genome, Site { ..forward.site, strand: :plus })))
}

spec fn is_site(screen: Screen, primer: Primer, site: Site) -> Bool {
  sites.is_site(screen.genome, primer.bases, site, screen.limits.mismatches)
}

// For a product that begins at `start`, `near` is the same place in the fork's copy. It ends
// before the fork, and the copy does differ there.
spec fn Fork.is_ahead(self, genome: Genome, start: Int, near: Site) -> Bool {
  from = if near.strand == :plus { near.span.start } else { -near.span.start - near.span.size }
  near.strand == @echo.strand
    and (from - start - @echo.shift).floor_mod(genome.bases.size) == 0
    and start + near.span.size <= @position
    and products.differs_at(genome, start, near, @position - start)
}

fn Fork.is_ahead_at(self, genome: Genome, forward: Primer, site: Site) -> Bool {
  claim if result { @is_ahead(genome, forward.site.span.start, site) }

  if @echo != echo_at(genome, forward, site) or @echo == itself { return false }
  offset = @position - forward.site.span.start
  base = genome.at(@position)
  offset >= site.span.size and (not base.is_known() or base != genome.base_in(site, offset))
}

spec fn Fork.is_led_to(self, screen: Screen, forward: Primer, openings: Openings) -> Bool {
  start = forward.site.span.start
  has_opening(openings, screen.genome, start) and any near: Site {
    is_site(screen, forward, near) and @is_ahead(screen.genome, start, near)
  }
}

// Whether the reverse primer's site `far` lies beyond the fork in its copy, and so ends a different
// product for each forward primer that leads there.
fn Fork.rules_out(self, screen: Screen, reverse: Primer, far: Site, openings: Openings) -> Bool {
  proved require is_site(screen, reverse, far)
  claim every forward: Primer {
    if result
        and @is_led_to(screen, forward, openings)
        and pairs.is_within(forward, reverse, screen.genome_part.longest) {
      not products.is_specific(screen.genome, forward, reverse, screen.limits)
    }
  }

  genome = screen.genome
  slack = min(screen.limits.product_reach(), genome.size()) - screen.genome_part.longest

  // Both products are as long up to the fork, and these are their sizes from there on.
  own_rest = reverse.site.span.end() - @position
  rest = genome.wrap(along(@echo.strand, far.span).end() - @echo.shift - @position)
  if far.strand == @echo.strand { return false }
  if not (max(far.span.size, opening_size) <= rest <= own_rest + slack) { return false }

  // Two of one size differ at the fork, but could be the same with one read from its other end.
  if rest == own_rest and openings.has(opening(genome, far)) { return false }

  prove every start: Int {
    if rest == own_rest and has_opening(openings, genome, start) {
      any i in 0..opening_size { products.reads_otherwise(genome, start, far, i) }
    }
  } by {
    prove rest != own_rest or every letters in openings { letters != opening(genome, far) }
  }

  prove every forward: Primer, near: Site {
    start = forward.site.span.start
    if has_opening(openings, genome, start)
        and is_site(screen, forward, near)
        and @is_ahead(genome, start, near)
        and pairs.is_within(forward, reverse, screen.genome_part.longest) {
      not products.is_specific(genome, forward, reverse, screen.limits)
    }
  } by {
    spec size = @position - forward.site.span.start + rest
    spec (plus, minus) = if near.strand == :plus { (near, far) } else { (far, near) }
    products.two_sites_rule_out(genome, forward, reverse, screen.limits, plus, minus, size)
  }

  true
}

pub spec fn are_in_order(columns: [Size], count: Int) -> Bool {
  every j in 0..columns.size {
    columns[j] < count and every i in 0..j { columns[i] < columns[j] }
  }
}

// It leaves off no reverse primer that would make a wanted product and no different one.
pub spec fn is_shortlist(
  columns: [Size],
  screen: Screen,
  forward: Primer,
  reverses: [Primer],
) -> Bool {
  are_in_order(columns, reverses.size) and every column, reverse in reverses {
    columns.has(column)
      or not pairs.is_within(forward, reverse, screen.genome_part.longest)
      or not screen.allows(forward, reverse)
  }
}

spec fn Fork.has_shortlist(
  self,
  columns: [Size],
  screen: Screen,
  reverses: [Primer],
  openings: Openings,
) -> Bool {
  are_in_order(columns, reverses.size) and every forward: Primer {
    if @is_led_to(screen, forward, openings) { is_shortlist(columns, screen, forward, reverses) }
  }
}

fn Fork.shortlist(self, screen: Screen, reverses: [Primer], openings: Openings) -> List<Size> {
  proved require screen.limits.by_product
  claim @has_shortlist(result, screen, reverses, openings)

  var columns = List<Size>()
  for column, reverse in reverses {
    invariant @has_shortlist(columns, screen, reverses[..column], openings)

    its_sites = screen.sites_of(reverse)
    if not its_sites.any(far => @rules_out(screen, reverse, far, openings)) { columns.push(column) }
  }

  columns
}

// For each forward primer, the places among the reverse ones that are worth trying.
pub fn by_forward(screen: Screen, candidates: Candidates) -> List<Frozen<List<Size>>> {
  claim result.size == candidates.forwards.size
  claim every row, columns in result {
    is_shortlist(columns, screen, candidates.forwards[row], candidates.reverses)
  }

  Candidates { forwards, reverses } = candidates
  all: List<Size> = List.filled_by(reverses.size, column => column)
  var lists = List.filled(forwards.size, Frozen.of(all))
  if not screen.limits.by_product { return lists }

  openings = openings_of(screen.genome, forwards)
  var made = Map<Fork, Frozen<List<Size>>>()
  for row, forks in forks_to_try(screen, forwards) {
    invariant every fork, columns in made {
      fork.has_shortlist(columns, screen, reverses, openings)
    }

    invariant every i, columns in lists { is_shortlist(columns, screen, forwards[i], reverses) }

    forward = forwards[row]
    its_sites = screen.sites_of(forward)
    fork = forks.first_where(
      fork => its_sites.any(near => fork.is_ahead_at(screen.genome, forward, near))
    ) else continue
    prove has_opening(openings, screen.genome, forward.site.span.start)
    prove fork.is_led_to(screen, forward, openings)
    lists[row] =
      made.get_or_insert_by(fork, () => Frozen.of(fork.shortlist(screen, reverses, openings)))
  }

  lists
}
