// Every stack of ballots that has been entered, to correct or remove.
import fields
import icons { Icon }
import extra/data_table
import widgets/toasts
import ../rules/ballots { Stack, StackSize }
import ../rules/marks { Mark }
import ../store
import ../story/words { marks_text }
import ./ranking { Ranking }

data Row { marked: Text, ballots: StackSize, marks: List<Mark> }
Row is fields.Fields

pub view StackTable() {
  live rows = store.contest.ballots.map((marks, ballots) => row_for(marks, ballots))
  live columns = [
    data_table.column("marked", "Choices", cell_class: "wrap"),
    data_table.column("ballots", "Ballots", searchable: false),
    data_table.actions_column("Remove"),
  ]

  live table = data_table.table(@rows, row => key_for(row.marks), @columns, default_sort: "marked")

  <section class="sheet pane stacks">
    <header>
      <h2>"Ballots entered"</h2>
      <data_table.Search table={@table} label="Find a candidate"/>
    </header>
    <data_table.Table
      table={@table}
      label="Ballots entered"
      empty="No ballots yet. Mark one to begin."
      cards={false}
    >
      view cell(row, field) { <Cell row={row} field={field}/> }
    </data_table.Table>
    <data_table.Footer table={@table}/>
  </section>
}

// Tells a row from every other, so that it keeps its field and the focus as the table changes. Its
// words won't do, since a candidate can be renamed, or be called "overvote". So this uses the
// number that each mark is saved as. The dot is so that ballots with no marks don't get an empty
// key.
fn key_for(marks: [Mark]) -> Text { "{marks.map(mark => "{mark.stand_in()}").join(",")}." }

fn row_for(marks: [Mark], ballots: StackSize) -> Row {
  Row { marked: marks_text(store.contest, marks), ballots, marks }
}

view Cell(row: Row, field: Str) {
  live stack = Stack.of(row.marks, row.ballots, store.contest.settings)

  match field {
    "marked" => if @stack.is_blank() {
      <i class="muted">"Blank, and set aside"</i>
    } else {
      <Ranking stack={@stack}/>
    }
    "ballots" => <input
      inputmode="numeric"
      aria-label="Ballots marked {row.marked}"
      value={row.ballots}
      on.change={resize(row.marks, value)}
    />
    else => <button
      class="ghost icon small"
      aria-label="Remove ballots marked {row.marked}"
      on.click={remove(row.marks)}
    >
      <Icon name={icons.trash_2}/>
    </button>
  }
}

fn resize(marks: List<Mark>, size: StackSize) {
  store.change(it => it.set_ballots(marks, size)) catch refusal {
    toasts.show(refusal.message, kind: :error)
  }
}

fn remove(marks: List<Mark>) { store.change(it => it.remove_ballots(marks)) }
