// Lays out one pile in the center, with bundles arriving from the left and leaving to the right.
import ../rules/bundles { Bundle }
import ./ribbon { Ribbon, level }

const pile_thickness = 220.0

// However thin a bundle is, it gets this much room for its label.
const least_slot = 52.0
const slot_gap = 22.0

// These are percentages of the width. The right side mirrors the left.
pub const label_width = 25.0
const cap_width = 1.5
const pile_left = 45.0

// `stripe` is the bundle's share of the pile, and `cap` marks the far end of its ribbon.
pub data Spoke { bundle: Bundle, stripe: Ribbon, ribbon: Ribbon, cap: Ribbon }

pub data Hub { height: F64, pile: Ribbon, arriving: List<Spoke>, leaving: List<Spoke> }

pub fn Hub.of(arrivals: [Bundle], departures: [Bundle]) -> Hub {
  ballots = arrivals.sum(bundle => bundle.ballots)
  thickness = if ballots == 0 { 0.0 } else { pile_thickness }
  scale = thickness / F64(max(ballots, 1))
  fans = max(fan_height(arrivals, scale), fan_height(departures, scale))
  height = max(fans, pile_thickness + slot_gap)
  pile = level(pile_left, 100.0 - pile_left, (height - thickness) / 2.0, thickness)
  leaving = fan(departures, scale, pile, height).map(spoke => spoke.mirrored())
  Hub { height, pile, arriving: fan(arrivals, scale, pile, height), leaving }
}

fn slot_for(bundle: Bundle, scale: F64) -> F64 {
  max(F64(bundle.ballots) * scale, least_slot) + slot_gap
}

fn fan_height(bundles: [Bundle], scale: F64) -> F64 { bundles.sum(it => slot_for(it, scale)) }

fn fan(bundles: [Bundle], scale: F64, pile: Ribbon, height: F64) -> List<Spoke> {
  var spokes = List<Spoke>()
  var slot_top = (height - fan_height(bundles, scale)) / 2.0, stripe_y = pile.from_y
  for bundle in bundles {
    (thickness, slot) = (F64(bundle.ballots) * scale, slot_for(bundle, scale))
    cap = level(
      label_width,
      label_width + cap_width,
      slot_top + (slot - thickness) / 2.0,
      thickness,
    )
    stripe = level(pile.left, pile.right, stripe_y, thickness)
    ribbon = Ribbon {
      left: cap.right,
      from_y: cap.from_y,
      right: pile.left,
      to_y: stripe_y,
      thickness,
    }

    spokes.push(Spoke { bundle, stripe, ribbon, cap })
    slot_top += slot
    stripe_y += thickness
  }

  spokes
}

fn Spoke.mirrored(self) -> Spoke {
  Spoke { ..self, ribbon: @ribbon.mirrored(), cap: @cap.mirrored() }
}
