// Where a long stretch has a copy that differs, millions of pairs make a different product from it.
// This rules those out in bulk, and leaves each forward primer a shortlist of reverse ones. It only
// saves time, since the screen would rule out each of those pairs too.
import ./dna { Base }
import ./genome { Genome, Site, Span, Strand }
import ./pairs
import ./primers { Primer }
import ./products
import ./screen { Screen }
import ./sites

// A shortlist takes about as long to make as a forward primer does to try. So a copy only gets one
// if it has at least one in this many of them, which a site that's there by chance seldom does.
const rarest_share = 200

// Two products can't be the same if they differ within this many bases of their beginnings.
const opening_size = 20

// Where a copy of the file's strand lies: it's on `strand`, and `shift` bases further along.
data Echo { strand: Strand, shift: Int }

// Where the span is, in positions that count up from 5' to 3' on the strand.
fn along(strand: Strand, span: Span) -> Span {
  if strand == :plus { span } else { Span { start: -span.end(), size: span.size } }
}

fn Echo.differs_at(self, genome: Genome, position: Int) -> Bool {
  strand = Site { span: Span { start: 0, size: 0 }, strand: @strand }
  not genome.at(position).is_known()
    or genome.at(position) != genome.base_in(strand, position + @shift)
}

// The copy that each of a forward primer's other sites would be part of.
fn echoes(screen: Screen, forward: Primer) -> List<Echo> {
  screen.sites_of(forward)
    .map(site => echo_at(screen.genome, forward, site))
    .filter(it => it != Echo { strand: :plus, shift: 0 })
}

fn echo_at(genome: Genome, forward: Primer, site: Site) -> Echo {
  shift = genome.wrap(along(site.strand, site.span).start - forward.site.span.start)
  Echo { strand: site.strand, shift }
}

// A position at which a copy differs.
data Fork { echo: Echo, position: Int }

// The nearest on each side of `middle`, within `distance`.
fn forks_around(genome: Genome, echo: Echo, middle: Int, distance: Int) -> List<Fork> {
  var forks = List<Fork>()
  for (from, step) in [(middle - 1, -1), (middle, 1)] {
    for i in 0..distance {
      if not echo.differs_at(genome, from + step * i) { continue }
      forks.push(Fork { echo, position: from + step * i })
      break
    }
  }

  forks
}

// For each forward primer, a fork that lies ahead of it, in the copy that has the most of them.
fn forks_ahead(screen: Screen, forwards: [Primer], longest: Int) -> List<Fork?> {
  var shares = Map<Echo, Int>()
  for forward in forwards {
    for echo in echoes(screen, forward) { shares.increment(echo) }
  }

  // Looking from beside the region lets most of a copy's primers have the same fork.
  middle = forwards.map(forward => forward.site.span.end()).max() else return []
  var known = Map<Echo, List<Fork>>()
  forwards.map(forward => {
    (echo, share) =
      try echoes(screen, forward).map(it => (it, shares.get(it) else 0)).max_by(it => it.1)
    if share * rarest_share < forwards.size { return none }
    forks = known.get_or_insert_by(echo, () => forks_around(screen.genome, echo, middle, longest))
    forks.first_where(fork => fork.position > forward.site.span.end())
  })
}

fn opening(genome: Genome, site: Site) -> List<Base> {
  List.filled_by(opening_size, offset => genome.base_in(site, offset))
}

// Whether a site of the reverse primer faces the fork in its copy, so as to make a different
// product with any forward primer that leads to that fork. `openings` has those of the forward
// primers.
fn Fork.rules_out(
  self,
  screen: Screen,
  reverse: Primer,
  longest: Int,
  openings: Set<List<Base>>,
) -> Bool {
  genome = screen.genome
  slack = min(screen.limits.product_reach(), genome.size()) - longest
  own_rest = reverse.site.span.end() - @position
  screen.sites_of(reverse).any(site => {
    // Both products are as long up to the fork. If they're as long after it too, they differ at
    // the fork, but could still be the same with one of them read from its other end.
    rest = genome.wrap(along(@echo.strand, site.span).end() - @echo.shift - @position)
    site.strand != @echo.strand
      and max(site.span.size, opening_size) <= rest <= own_rest + slack
      and (rest != own_rest or not openings.has(opening(genome, site)))
  })
}

// A row is a forward primer's place in its list, and a column is a reverse primer's.
pub type Shortlists { forks: List<Fork?>, columns: Map<Fork?, List<Size>> }

// `longest` is the longest product that's wanted, without its tails.
pub fn Shortlists.new(
  screen: Screen?,
  forwards: [Primer],
  reverses: [Primer],
  longest: Int,
) -> Shortlists {
  all: List<Size> = List.filled_by(reverses.size, column => column)
  var columns = Map<Fork?, List<Size>>()
  columns[none] = all
  it = screen else return Shortlists { forks: List.filled(forwards.size, none), columns }

  forks = forks_ahead(it, forwards, longest)
  openings = Set.of(forwards.map(forward => opening(it.genome, forward.site)))
  for ahead in forks {
    if ahead is some(fork) and not columns.has(ahead) {
      columns[ahead] =
        all.filter(column => not fork.rules_out(it, reverses[column], longest, openings))
    }
  }

  Shortlists { forks, columns }
}

// The columns that are worth trying, in order.
pub fn Shortlists.of(self, row: Size) -> read List<Size> {
  @columns.get(@forks[row]) else panic("each fork has a shortlist")
}
