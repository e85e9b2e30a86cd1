// Lays out the flow chart. Each round is a column of piles, with the leader on top. A pile is made
// of a stripe for each bundle in it, and ribbons carry the stripes from one column to the next.
import ../rules/ballots { Pile, Stack, total }
import ../rules/bundles { Bundle, Route, arrivals, departures }
import ../rules/count { Count }
import ../rules/tally { Tally }
import ./ribbon { Ribbon, level }

// The room above each pile for its label.
const label_height = 36.0

// The share of a column that its piles take up. The ribbons have the rest.
const pile_share = 0.4

// The last column has no ribbons, and needs only enough room for its labels.
const last_column_share = 0.9

pub data Block { round: Size, pile: Pile, ballots: Int, left: F64, top: F64 }

pub type Part = stripe | carry | transfer
pub data Piece { part: Part, round: Size, shape: Ribbon }

// One bundle, from the pile that it left to the last round that it spent in the pile that it
// joined.
pub data Strand { bundle: Bundle, pieces: List<Piece> }

pub data Flow {
  height: F64,
  column_width: F64,
  pixels_per_ballot: F64,
  blocks: List<Block> = [],
  strands: List<Strand> = [],
}

// All of `stacks` together are drawn `thickness` pixels thick, in every round. With `shows_empty`,
// a standing candidate who has none of them still gets a label.
pub fn Flow.of(count: Count, stacks: [Stack], thickness: F64, shows_empty: Bool) -> Flow {
  require not stacks.is_empty()

  columns = count.rounds.map(round => piles_in_order(round.tally, stacks, shows_empty))
  most_piles = columns.map(column => column.size).max() else panic("a count has a round")
  var flow = Flow {
    height: thickness + F64(most_piles) * label_height,
    column_width: 100.0 / (F64(count.last_round()) + last_column_share),
    pixels_per_ballot: thickness / F64(total(stacks)),
  }

  for round, piles in columns { flow.add_column(round, piles) }
  for pile in count.rounds[0].tally.piles() {
    var depth = 0.0
    for bundle in arrivals(count, stacks, pile, count.last_round()) {
      flow.strands.push(Strand { bundle, pieces: flow.pieces_of(bundle, depth) })
      depth += flow.thickness_of(bundle.ballots)
    }
  }

  for round in count.rounds {
    if round.outcome.eliminated() is some(loser) {
      flow.add_transfers(:candidate(loser), departures(count, stacks, loser))
    }
  }

  flow
}

// The order is that of the full count, so that following a bundle doesn't shuffle the candidates.
fn piles_in_order(full: Tally, stacks: [Stack], shows_empty: Bool) -> List<(Pile, Int)> {
  shown = Tally.of(stacks, full.standing)
  full.piles()
    .sorted_by(pile => (pile == :exhausted, -full.size_of(pile)))
    .map(pile => (pile, shown.size_of(pile)))
    .filter(((pile, ballots)) => ballots > 0 or (shows_empty and pile != :exhausted))
}

pub fn Flow.left_of(self, round: Size) -> F64 { F64(round) * @column_width }

pub fn Flow.width_of(self, round: Size) -> F64 { min(@column_width, 100.0 - @left_of(round)) }

fn Flow.right_of(self, round: Size) -> F64 { @left_of(round) + pile_share * @column_width }

fn Flow.thickness_of(self, ballots: Int) -> F64 { F64(ballots) * @pixels_per_ballot }

fn Flow.top_of(self, round: Size, pile: Pile) -> F64? {
  @blocks.first_where(block => block.round == round and block.pile == pile)?.top
}

// Exhausted ballots sink to the foot of the chart.
fn Flow.add_column(edit self, round: Size, piles: [(Pile, Int)]) {
  var y = 0.0
  for (pile, ballots) in piles {
    top = if pile == :exhausted { @height - @thickness_of(ballots) } else { y + label_height }
    @blocks.push(Block { round, pile, ballots, left: @left_of(round), top })
    y = top + @thickness_of(ballots)
  }
}

// A bundle lies at the same `depth` in its pile for as long as that pile lasts.
fn Flow.pieces_of(self, bundle: Bundle, depth: F64) -> List<Piece> {
  thickness = @thickness_of(bundle.ballots)
  var pieces = List<Piece>(), previous_y: F64? = none
  for block in @blocks {
    if block.pile != bundle.route.to or block.round < bundle.route.round { continue }
    (round, y) = (block.round, block.top + depth)
    if previous_y is some(from_y) {
      shape = Ribbon { left: @right_of(round - 1), from_y, right: block.left, to_y: y, thickness }
      pieces.push(Piece { part: :carry, round, shape })
    }

    pieces.push(Piece {
      part: :stripe,
      round,
      shape: level(block.left, @right_of(round), y, thickness),
    })

    previous_y = y
  }

  pieces
}

// Bundles leave a pile in the order of the piles that they go to, so that they don't cross.
fn Flow.add_transfers(edit self, from: Pile, leaving: [Bundle]) {
  var depth = 0.0
  for bundle in leaving.sorted_by(it => @position_of(it.route)) {
    round = bundle.route.round
    top = @top_of(round - 1, from) else panic("a pile that sends ballots is drawn")
    at = @strands.find_where(it => it.bundle == bundle) else panic("a bundle that leaves arrives")
    landing = @strands[at].pieces[0].shape
    shape = Ribbon {
      ..landing,
      left: @right_of(round - 1),
      from_y: top + depth,
      right: landing.left,
    }

    @strands[at].pieces.push(Piece { part: :transfer, round, shape })
    depth += shape.thickness
  }
}

fn Flow.position_of(self, route: Route) -> Int {
  @blocks.find_where(block => block.round == route.round and block.pile == route.to)
    else panic("a pile that receives ballots is drawn")
}
