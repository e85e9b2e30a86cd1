// What the page asks and says when it imports a sheet.
import ../rules/sheet { Sheet }
import ./lists { listed }
import ./words { counted }

// The question, and the line that goes under it.
pub fn new_names_question(names: [Text]) -> (Text, Text) {
  (
    "Add {counted(names.size, "new candidate")}?",
    "Nobody who is running fits {listed(names.map(name => "“{name}”"))}.",
  )
}

pub fn import_report(sheet: Sheet, added: Int) -> Text {
  var report = "Added {counted(added, "ballot")}."
  if sheet.ignored.is_empty() { return report }
  if not sheet.has_count {
    report.add(" There's no Count column, so each row was taken as one ballot.")
  }

  columns = sheet.ignored.map(column => match column {
    :named(name) => "“{name}”"
    :nameless(number) => "column {number} (no name)"
  })

  "{report} Ignored column{if columns.size == 1 { "" } else { "s" }}: {listed(columns)}."
}
