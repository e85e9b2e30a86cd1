import test_tabs { css, open_tab }
import ../steps { headline, paste, start_contest }

with test_tabs

test "pasted ballots are added as one step, and only once" {
  tab = open_tab("/")
  start_contest(tab, ["Ann Lee", "Bo Roy"])
  paste(tab, "1,200: Lee > Roy\nbo\n4:")
  expect tab.texts(css("#totals")) == ["1,201 valid ballots, and 4 blank set aside"]
  tab.click("Paste ballots")
  expect tab.is_disabled("Add these ballots")
  tab.click("Cancel")
  tab.click("Undo")
  expect headline(tab) == "Nothing to count yet"
}

test "a bad line adds nothing, and the text is kept while the candidate is added" {
  tab = open_tab("/")
  start_contest(tab, ["Ann"])
  paste(tab, "2: Ann\n3: Bo")
  expect tab.is_visible("Line 2: No candidate is called “Bo”. Nothing was added.")
  tab.press("escape")
  expect tab.texts(css("#totals")) == ["0 valid ballots"]
  tab.type("New candidate", "Bo")
  tab.click("Add candidate")
  tab.click("Paste ballots")
  tab.click("Add these ballots")
  expect headline(tab) == "Bo won on first choices alone"
}
