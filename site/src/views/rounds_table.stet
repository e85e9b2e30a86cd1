// The figures behind the drawing: every pile in every round, for the ballots that are in view.
import fields
import extra/data_table
import ../rules/ballots { Pile, Stack }
import ../rules/count { Count }
import ../rules/tally { Tally }
import ../store
import ../story/words { pile_name, reason_phrase, reasons_in }
import ./colors { pile_color }

// `sizes` stops at the round in which a candidate goes out. Only a pile's row has a color.
data Row { name: Text, color: Int?, sizes: List<Int>, is_total: Bool = false }
Row is fields.Fields

pub view RoundsTable(count: Count, stacks: [Stack], title: Str) {
  live rows = rows_for(count, stacks)
  live columns = [data_table.column("name", "Pile", sortable: false)]
    + List.filled_by(count.rounds.size, round => {
      data_table.column("{round}", "Round {round + 1}", numeric: true, has_data: false)
    })

  live table = data_table.table(@rows, row => "{row.color else -1} {row.name}", @columns)

  <section class="sheet figures">
    <h2>{title}</h2>
    <data_table.Table table={@table} label={title} cards={false} class="pin-first">
      view cell(row, field) {
        if field.to_int() is some(round) {
          <Figure row={row} round={round}/>
        } else {
          <Name row={row}/>
        }
      }
    </data_table.Table>
  </section>
}

// The last row adds up the piles, so that it can be checked against the valid ballots.
fn rows_for(count: Count, stacks: [Stack]) -> List<Row> {
  tallies = count.rounds.map(round => Tally.of(stacks, round.tally.standing))
  rows = in_finishing_order(count).map(pile => Row {
    name: pile_name(store.contest, pile),
    color: pile_color(pile),
    sizes: tallies[..count.last_round_of(pile) + 1].map(tally => tally.size_of(pile)),
  })

  // The exhausted pile is last, so its reasons come just under it.
  reasons = reasons_in(tallies[count.last_round()]).map(reason => Row {
    name: reason_phrase(reason),
    color: none,
    sizes: tallies.map(tally => tally.reasons.size_of(reason)),
  })

  totals = List.filled_by(tallies.size, round => rows.sum(row => row.sizes.get(round) else 0))
  rows + reasons + [Row { name: "Total", color: none, sizes: totals, is_total: true }]
}

fn in_finishing_order(count: Count) -> List<Pile> {
  count.rounds[0].tally.piles().sorted_by(pile => {
    last = count.last_round_of(pile)
    (pile == :exhausted, -last, -count.rounds[last].tally.size_of(pile))
  })
}

view Name(row: Row) {
  if row.color is some(color) {
    <span class="name color-{color}"><span class="dot"></span>{row.name}</span>
  } else if row.is_total {
    <b>{row.name}</b>
  } else {
    <span class="reason">{row.name}</span>
  }
}

view Figure(row: Row, round: Int) {
  if row.sizes.get(round) is some(size) {
    gain = if round == 0 { 0 } else { size - row.sizes[round - 1] }
    if gain > 0 { <small>"+{gain.with_commas()}"</small> " " }
    <span class="size" class.total={row.is_total}>{size.with_commas()}</span>
  } else {
    <span class="muted">"out"</span>
  }
}
