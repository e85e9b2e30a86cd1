import test_tabs { css, open_tab }
import ../steps { choose, paste, piles, piles_in, rows, start_contest }

with test_tabs

const tanaka_to_reyes = "288 ballots from Jun Tanaka to Sofia Reyes"
const lind_to_reyes = "600 ballots from Erik Lind to Sofia Reyes"

test "following a bundle keeps just its ballots in view, to where they finished or ran out" {
  tab = open_tab("/")
  tab.press_in(lind_to_reyes, "enter")
  expect tab.texts(css(".panel h2")) == [lind_to_reyes]
  expect piles(tab) == [
    "433 Erik Lind", "167 Mae Brandt", "600 Erik Lind", "600 Erik Lind", "600 Sofia Reyes",
    "433 Imani Okafor", "167 Exhausted",
  ]

  expect tab.texts(css(".finishes span:not(.dot)")) == ["Imani Okafor", "Ran out of choices"]
  expect tab.texts(css(".finishes b")) == ["433", "167"]
  expect tab.texts(css(".finishes small")) == ["72.2%", "27.8%"]
  expect tab.texts(css(".marked b")) == ["433", "167"]
  expect tab.texts(css(".marked .final, .marked .ran-out")) == ["Imani Okafor", "ran out"]
}

test "a trail can be narrowed, and retraced" {
  tab = open_tab("/")
  tab.press_in(lind_to_reyes, "enter")
  for _ in 0..2 {
    tab.press_in("433 ballots from Sofia Reyes to Imani Okafor", "enter")
  }

  expect tab.texts(css(".crumbs li")) == ["Erik Lind → Sofia Reyes", "Sofia Reyes → Imani Okafor"]
  expect tab.texts(css(".finishes b")) == ["433"]
  tab.click("Erik Lind → Sofia Reyes")
  expect tab.texts(css(".finishes b")) == ["433", "167"]
  tab.click("Stop following")
  expect piles(tab).has("5,710 Imani Okafor") and tab.is_focused(css("#toolbar"))
}

test "a part of the winner's total is followed whole, whatever was being followed" {
  tab = open_tab("/")
  tab.press_in(tanaka_to_reyes, "enter")
  tab.click("+1,786 Sofia Reyes")
  expect tab.texts(css(".marked b")) == ["758", "433", "307", "288"]
  expect tab.texts(css(".marked .skipped")) == ["Jun Tanaka skipped"]
}

test "a bundle from an early round is shown to the end, and the round is kept" {
  tab = open_tab("/")
  tab.click("Round 2")
  tab.click("Follow {tanaka_to_reyes}")
  expect tab.count(css(".later")) == 0 and piles(tab).last() == "288 Imani Okafor"
  tab.click("Stop following")
  expect tab.count(css(".later")) > 0 and tab.is_visible("Jun Tanaka is eliminated")
}

test "while a tie waits, a choice that may yet count isn't called never needed" {
  tab = open_tab("/")
  choose(tab, "A tie that decides it")
  tab.press_in("72 first choices for Cormorant", "enter")
  tips = [1, 2].map(rank => {
    tab.attribute(css(".marked > li:first-child li:nth-child({rank})"), "data-tip") else ""
  })

  expect tips == ["Counted here at the pause", "Not needed so far"]
}

test "a trail's arrow points at the receiver, whichever way each name is written" {
  set_time_limit(2m)
  (sender, receiver) = (each("Cy", "משה"), each("Bo", "دانة"))
  tab = open_tab("/")
  start_contest(tab, ["Ann", sender, receiver])
  paste(tab, "4: Ann\n3: {receiver}\n2: {sender} > {receiver}")
  tab.click("See the count")
  tab.press_in("2 ballots from {sender} to {receiver}", "enter")
  expect tab.texts(css(".crumbs li")) == ["{sender} → {receiver}"]
  expect tab.bounding_box(css(".crumbs .end", text: sender)).x
    < tab.bounding_box(css(".crumbs .end", text: receiver)).x
}

test "the number beside a long ranking isn't cut off" {
  tab = open_tab("/")
  tab.click("Enter ballots")
  paste(tab, "1,234,567: Hale > Brandt > Tanaka > Reyes > Lind > Okafor")
  tab.click("See the count")
  tab.click(css(".terms li:first-child button"))
  expect tab.texts(css(".marked b")).first() == "1,234,567"
  expect not tab.overflows_horizontally(css(".marked"))
}

test "exhausted ballots are one pile with its reasons, and stopped ones never ran out" {
  tab = open_tab("/")
  start_contest(tab, ["Ann", "Bo", "Cy", "Di"])
  paste(tab, "10: Ann\n9: Bo\n3: Cy > overvote > Bo\n2: Cy\n1: Di > overvote")
  tab.click("See the count")
  expect piles_in(tab, 3) == ["10 Ann", "9 Bo", "6 Exhausted"]
  expect rows(tab).last_items(4) == [
    "Exhausted | 0 | +1 1 | +5 6",
    "by overvote | 0 | +1 1 | +3 4",
    "with no choice left | 0 | 0 | +2 2",
    "Total | 25 | 25 | 25",
  ]

  tab.click("Exhausted")
  expect tab.has_text(
    css(".story"),
    "24.0% of the valid ones: 4 by overvote and 2 with no choice left.",
  )
  tab.press_in("5 ballots from Cy to Exhausted", "enter")
  expect tab.texts(css(".finishes span:not(.dot), .finishes b"))
    == ["Stopped at an overvote", "3", "Ran out of choices", "2"]
  tab.click("Stop following")
  tab.press_in("1 ballot from Di that stopped at an overvote", "enter")
  expect tab.texts(css(".marked li li")) == ["Di", "overvote stopped here"]
  for words in ["no choice left", "an out"] { expect not tab.screen().contains(words) }
}
