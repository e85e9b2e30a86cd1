// Every stack of ballots that has been entered, to correct or remove.
import fields
import icons { Icon }
import extra/data_table
import widgets/toasts
import ../rules/ballots { Id, Stack, StackSize }
import ../store
import ../story/words { ranking_text }
import ./ranking { Ranking }

data Row { marked: Text, ballots: StackSize, ranking: List<Id> }
Row is fields.Fields

pub view StackTable() {
  live rows = store.contest.stacks().map(stack => row_for(stack))
  live columns = [
    data_table.column("marked", "Choices", cell_class: "wrap"),
    data_table.column("ballots", "Ballots", searchable: false),
    data_table.actions_column("Remove"),
  ]

  live table = data_table.table(
    @rows,
    row => "{row.ranking.map(id => "{id}").join("-")}.",
    @columns,
    default_sort: "marked",
  )

  <section class="sheet pane stacks">
    <header>
      <h2>"Ballots entered"</h2>
      <data_table.Search table={@table} label="Find a candidate"/>
    </header>
    <data_table.Table
      table={@table}
      label="Ballots entered"
      empty="No ballots yet. Mark one to begin."
      cards={false}
    >
      view cell(row, field) { <Cell row={row} field={field}/> }
    </data_table.Table>
    <data_table.Footer table={@table}/>
  </section>
}

fn row_for(stack: Stack) -> Row {
  Row {
    marked: ranking_text(store.contest, stack.ranking),
    ballots: stack.ballots,
    ranking: stack.ranking,
  }
}

view Cell(row: Row, field: Str) {
  live stack = Stack { ranking: row.ranking, ballots: row.ballots }

  match field {
    "marked" => if @stack.is_valid() and store.count is some(count) {
      <Ranking count={count} stack={@stack}/>
    } else {
      <i class="muted">"Blank, and set aside"</i>
    }
    "ballots" => <input
      inputmode="numeric"
      aria-label="Ballots marked {row.marked}"
      value={row.ballots}
      on.change={resize(row.ranking, value)}
    />
    else => <button
      class="ghost icon small"
      aria-label="Remove ballots marked {row.marked}"
      on.click={remove(row.ranking)}
    >
      <Icon name={icons.trash_2}/>
    </button>
  }
}

fn resize(ranking: List<Id>, size: StackSize) {
  store.change(it => it.set_ballots(ranking, size)) catch refusal {
    toasts.show(refusal.message, kind: :error)
  }
}

fn remove(ranking: List<Id>) { store.change(it => it.remove_ballots(ranking)) }
