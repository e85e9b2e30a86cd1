import icons { Icon }
import ../drawing/flow { Block, Flow, Strand }
import ../focus
import ../rules/ballots { Id, Stack, total }
import ../rules/count { Count }
import ../rules/outcome { Outcome }
import ../store
import ../story/words { bundle_name, pile_name }
import ./bundle_shape { BundleShape }
import ./colors { pile_color }

// With less room than this for each round, the chart scrolls sideways.
fn least_column_pixels(ballots: Int) -> Int { max(66, 18 + 8 * ballots.with_commas().size) }

// How thick all of the ballots in view are, in pixels.
const full_thickness = 320.0
const followed_thickness = 240.0

pub view FlowChart(count: Count, stacks: [Stack], is_following: Bool) {
  live thickness = if is_following { followed_thickness } else { full_thickness }
  live flow = Flow.of(count, stacks, @thickness, not is_following)
  live column_pixels = least_column_pixels(total(stacks))

  // Followed ballots are always shown to the end of their journey.
  live reached = if is_following { count.last_round() } else { focus.round }

  task keep_round_in_sight {
    restart on @reached

    Window.scroll("flow", (@reached - 2) * @column_pixels, 0)
  }

  <div id="flow" class="scroller">
    <div style.min-width="{count.rounds.size * @column_pixels}px">
      <div class="rounds">
        for round in 0..count.rounds.size {
          <div
            class="slot"
            style.left="{@flow.left_of(round)}%"
            style.width="{@flow.width_of(round)}%"
          >
            if is_following {
              <span class="eyebrow">"Round {round + 1}"</span>
            } else {
              <RoundButton round={round}/>
            }
          </div>
        }
      </div>
      <div class="plot" style.height="{@flow.height}px">
        <svg
          viewBox="0 0 100 {@flow.height}"
          preserveAspectRatio="none"
          role="group"
          aria-label="Flow of ballots"
        >
          for strand in @flow.strands key strand.bundle.route {
            <StrandShape strand={strand} reached={@reached}/>
          }
        </svg>
        for block in @flow.blocks key (block.round, block.pile) {
          <div
            class="slot label-slot"
            style.left="{block.left}%"
            style.top="{block.top}px"
            style.width="{@flow.width_of(block.round)}%"
          >
            <PileLabel
              block={block}
              outcome={count.rounds[block.round].outcome}
              is_later={block.round > @reached}
            />
          </div>
        }
      </div>
    </div>
  </div>
}

view RoundButton(round: Size) {
  <button class="small" aria-pressed={round == focus.round} on.click={focus.show_round(round)}>
    "Round {round + 1}"
  </button>
}

view StrandShape(strand: Strand, reached: Size) {
  live route = strand.bundle.route
  live name = bundle_name(store.contest, strand.bundle)

  <BundleShape
    bundle={strand.bundle}
    class.spent={@route.to == :exhausted}
    class.moving={@route.round == reached + 1}
  >
    for i, piece in strand.pieces key i {
      // A round's own transfers are drawn with it, as far as the stripes where they land.
      limit = if piece.round == @route.round { reached + 1 } else { reached }
      <path
        class={piece.part.name}
        class.later={piece.round > limit}
        d={piece.shape.outline()}
        data-tip={@name}
      />
    }
  </BundleShape>
}

// Only the first round's labels are stops for the Tab key, since the others repeat them.
view PileLabel(block: Block, outcome: Outcome, is_later: Bool) {
  live name = pile_name(store.contest, block.pile)

  <button
    class="plain pile-label color-{pile_color(block.pile)}"
    class.later={is_later}
    class.winner={block.pile is :candidate(id) and outcome == :won(id)}
    data-round={block.round + 1}
    data-tip="Center {@name}"
    tabindex={if block.round == 0 { 0 } else { -1 }}
    on.click={focus.center(block.pile)}
  >
    if block.pile is :candidate(id) { <OutcomeIcon id={id} outcome={outcome}/> }
    <b>{block.ballots.with_commas()}</b>
    " "
    <span class="name">{@name}</span>
  </button>
}

// A pile's stripes have their senders' colors, so this shows its own, and how its round ended.
view OutcomeIcon(id: Id, outcome: Outcome) {
  if outcome == :won(id) {
    <span class="outcome" role="img" aria-label="Wins"><Icon name={icons.check}/></span>
  } else if outcome.eliminated() == id {
    <span class="outcome" role="img" aria-label="Eliminated"><Icon name={icons.x}/></span>
  } else if outcome is :paused(tie) and tie.candidates.has(id) {
    <span class="outcome" role="img" aria-label="Tied"><Icon name={icons.equal}/></span>
  } else {
    <span class="dot"></span>
  }
}
