import ../drawing/flow { Block, Flow, Piece, Strand }
import ../focus
import ../rules/count { Count }
import ../store
import ../story/words { bundle_name, pile_name }
import ./colors { bundle_color, pile_color }

// With less room than this for each round, the chart scrolls sideways.
const least_column_pixels = 132

pub view FlowChart(count: Count) {
  live flow = Flow.of(count, count.stacks, 320.0, true)

  <div class="scroller">
    <div class="chart" style.min-width="{count.rounds.size * least_column_pixels}px">
      <div class="rounds">
        for round in 0..count.rounds.size {
          <button
            class="small ghost"
            aria-pressed={round == focus.round}
            style.left="{@flow.left_of(round)}%"
            on.click={focus.show_round(round)}
          >
            "Round {round + 1}"
          </button>
        }
      </div>
      <div class="plot" style.height="{@flow.height}px">
        <svg
          viewBox="0 0 100 {@flow.height}"
          preserveAspectRatio="none"
          aria-label="Flow of ballots"
        >
          for strand in @flow.strands key strand.bundle.route { <StrandShape strand={strand}/> }
        </svg>
        for block in @flow.blocks key (block.round, block.pile) {
          <PileLabel block={block} width={@flow.column_width}/>
        }
      </div>
    </div>
  </div>
}

view StrandShape(strand: Strand) {
  <g
    class="strand color-{bundle_color(strand.bundle)}"
    class.spent={strand.bundle.route.to == :exhausted}
    aria-label={bundle_name(store.contest, strand.bundle)}
  >
    for i, piece in strand.pieces key i {
      <path
        class={piece.part.name}
        class.later={is_later(strand, piece)}
        d={piece.shape.outline()}
      />
    }
  </g>
}

// A round's own transfers are drawn with it, as far as the stripes where they land.
fn is_later(strand: Strand, piece: Piece) -> Bool {
  piece.round > focus.round + (if piece.round == strand.bundle.route.round { 1 } else { 0 })
}

view PileLabel(block: Block, width: F64) {
  <div
    class="pile-label color-{pile_color(block.pile)}"
    class.later={block.round > focus.round}
    data-round={block.round + 1}
    style.left="{block.left}%"
    style.top="{block.top}px"
    style.max-width="min({width}%, {100.0 - block.left}%)"
  >
    <b>{block.ballots.with_commas()}</b>
    " "
    <span>{pile_name(store.contest, block.pile)}</span>
  </div>
}
