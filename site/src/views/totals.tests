import test_tabs { css, open_tab }
import ../steps { paste, start_contest }

with test_tabs

test "both screens give the blank and spoiled ballots, even with nothing to count" {
  (lines, totals) = each(
    ("5: Ann", "5 valid ballots"),
    ("5: Ann\n1,200: overvote > Ann", "5 valid ballots, and 1,200 spoiled set aside"),
    ("5: Ann\n2: skipped\n3: overvote", "5 valid ballots, and 2 blank and 3 spoiled set aside"),
    ("2:\n3: overvote > Ann", "0 valid ballots, and 2 blank and 3 spoiled set aside"),
  )

  tab = open_tab("/")
  start_contest(tab, ["Ann"])
  paste(tab, lines)
  expect tab.texts(css("#totals")) == [totals]
  tab.click("The count")
  expect tab.texts(css("#totals")) == [totals]
}
