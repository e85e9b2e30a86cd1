// A centered candidate, with the bundles that arrived and the bundles that left.
import ../drawing/hub { Hub, Spoke, label_width }
import ../focus
import ../rules/ballots { Pile }
import ../rules/bundles { arrivals, departures }
import ../rules/count { Count }
import ../store
import ../story/piles { ending }
import ../story/words { pile_name }
import ./bundle_shape { BundleShape }
import ./colors { pile_color }

pub view HubChart(count: Count, pile: Pile) {
  live last = count.last_round_of(pile)
  live leaving = if pile is :candidate(id) { departures(count, count.stacks, id) } else { [] }
  live hub = Hub.of(arrivals(count, count.stacks, pile, @last), @leaving)

  <header>
    <span class="eyebrow">"Arriving"</span>
    <div class="title">
      <b>{count.rounds[@last].tally.size_of(pile).with_commas()}</b>
      <span>{pile_name(store.contest, pile)}</span>
      <small class="ending">{ending(count, pile)}</small>
    </div>
    <span class="eyebrow">"Leaving"</span>
  </header>
  <div class="plot hub" style.height="{@hub.height}px">
    <svg
      viewBox="0 0 100 {@hub.height}"
      preserveAspectRatio="none"
      role="group"
      aria-label="Bundles arriving and leaving"
    >
      for spoke in @hub.arriving key spoke.bundle.route {
        <BundleShape bundle={spoke.bundle}>
          <path d={spoke.cap.outline()}/>
          <path class="transfer" d={spoke.ribbon.outline()}/>
          <path d={spoke.stripe.outline()}/>
        </BundleShape>
      }
      for spoke in @hub.leaving key spoke.bundle.route {
        <BundleShape bundle={spoke.bundle}>
          <path class="transfer" d={spoke.ribbon.outline()}/>
          <path class="color-{pile_color(spoke.bundle.route.to)}" d={spoke.cap.outline()}/>
        </BundleShape>
      }
    </svg>
    for spoke in @hub.arriving key spoke.bundle.route {
      <SpokeLabel
        class="arriving"
        spoke={spoke}
        neighbor={spoke.bundle.from.map(id => Pile.candidate(id))}
      />
    }
    for spoke in @hub.leaving key spoke.bundle.route {
      <SpokeLabel class="leaving" spoke={spoke} neighbor={spoke.bundle.route.to}/>
    }
    if @hub.arriving.is_empty() { <p class="nothing arriving">"No ballots came here."</p> }
    if @hub.leaving.is_empty() { <p class="nothing leaving">"No ballots left this pile."</p> }
  </div>
}

// `neighbor` is the pile at the far end, which first choices don't have.
view SpokeLabel(spoke: Spoke, neighbor: Pile?, ...div) {
  <div class="spoke" style.top="{spoke.cap.middle_y()}px" style.width="{label_width}%" ...>
    <div>
      <b>{spoke.bundle.ballots.with_commas()}</b>
      if spoke.bundle.from is not none {
        " " <small>"after round {spoke.bundle.route.round}"</small>
      }
    </div>
    if neighbor is some(pile) {
      name = pile_name(store.contest, pile)
      <button class="plain" aria-label="Center {name}" on.click={focus.center(pile)}>{name}</button>
    } else {
      <span>"First choices"</span>
    }
  </div>
}
