import test_tabs { BrowserTab, css, open_tab }
import ../steps { choose, decide, enter, headline, paste, start_contest }

with test_tabs

test "correcting or removing a stack recounts at once" {
  tab = open_tab("/")
  tab.click("Enter ballots")
  enter(tab, "Ballots marked Victor Hale", "2468")
  expect headline(tab) == "Victor Hale started first and won"
  tab.click("Remove ballots marked Erik Lind > Victor Hale")
  expect tab.texts(css("#totals")) == ["11,808 valid ballots, and 46 blank set aside"]
  expect headline(tab) == "Imani Okafor started second and won"
}

test "a correction that isn't a number changes nothing" {
  tab = open_tab("/")
  tab.click("Enter ballots")
  enter(tab, "Ballots marked Victor Hale", "0")
  expect tab.is_disabled("Undo")
}

test "a decision lapses when its tie changes, and is asked for again" {
  tab = open_tab("/")
  choose(tab, "A tie that decides it")
  tab.click("Draw lots")
  tab.click("Enter ballots")
  for (marked, ballots) in [("Dauntless", "10"), ("Cormorant > Bluebell", "21")] {
    enter(tab, "Ballots marked {marked}", ballots)
  }

  tab.click("See the count")
  expect headline(tab) == "The count is paused on a tie"
  expect tab.texts(css(".log .badge")) == ["No longer applies"]
  tab.click("Draw lots")
  expect tab.count(css(".log li")) == 2 and tab.count(css(".log .badge")) == 1

  // Both are for round 2, and withdrawing either one leaves the other.
  for (withdrawn, kept, lapsed) in [(2, 79, 1), (1, 80, 0)] {
    tab.click(css(".log li:nth-child({withdrawn}) button"))
    expect tab.count(css(".log li")) == 1 and tab.count(css(".log .badge")) == lapsed
    expect tab.has_text(css(".log small"), "Cormorant and Dauntless had {kept} votes each.")
    tab.click("Undo")
  }
}

fn ballots_entered(tab: BrowserTab) -> List<Text> {
  List.filled_by(tab.count(css("tbody tr")), row => {
    tab.texts(css("tbody tr:nth-child({row + 1}) li")).join(" > ")
  })
}

test "ballots are listed as marked, with what was passed over and where they stopped" {
  tab = open_tab("/")
  start_contest(tab, ["Ann", "Bo", "Cy"])
  paste(tab, "overvote > Ann")
  expect ballots_entered(tab) == ["overvote stopped here > Ann > spoiled, and set aside"]
  paste(tab, "9: Ann > overvote > Bo\n7: Bo\nCy > Cy > skipped > Bo\nCy > overvote > Ann\nCy")
  expect ballots_entered(tab) == [
    "Ann > overvote would stop here > Bo",
    "Bo",
    "Cy > ran out",
    "Cy > Cy repeated > skipped rank passed over > Bo",
    "Cy > overvote stopped here > Ann",
    "overvote stopped here > Ann > spoiled, and set aside",
  ]

  expect tab.texts(css(".cut_off")) == ["Bo", "Ann", "Ann"]
  expect tab.texts(css("tbody .color-1")) == ["Bo", "Bo", "Bo"]
  expect tab.texts(css("tbody tr:nth-child(4) .color-10")) == ["skipped rank passed over"]
}

test "ballots that count alike but are marked differently are corrected separately" {
  tab = open_tab("/")
  start_contest(tab, ["Ann"])
  paste(tab, "1: Ann\n2: Ann > Ann\n4: skipped > Ann")
  enter(tab, "Ballots marked Ann > Ann", "20")
  tab.click("Remove ballots marked skipped rank > Ann")
  expect tab.texts(css("#totals")) == ["21 valid ballots"]
}

// The choices that are marked with these words, each as its ballot's row and its rank there.
fn choices_marked(tab: BrowserTab, words: Str) -> List<(Int, Int)> {
  var found = List<(Int, Int)>()
  for row in 1..=tab.count(css("tbody tr")) {
    for rank in 1..=3 {
      choice = css("tbody tr:nth-child({row}) li:nth-child({rank})[data-tip*='{words}']")
      if tab.count(choice) > 0 { found.push((row, rank)) }
    }
  }

  found
}

test "whichever way a tie goes, it makes nothing untrue that was called final" {
  tab = open_tab("/")
  choose(tab, "A tie that decides it")
  tab.click("Enter ballots")
  verdicts = ["Never needed", "in the last round", "Already out", "went out"]
  at_pause = verdicts.map(words => choices_marked(tab, words))

  tab.click("See the count")
  decide(tab, each("Cormorant", "Dauntless"))
  tab.click("Enter ballots")
  at_end = verdicts.map(words => choices_marked(tab, words))
  expect not at_end[0].is_empty() and not at_end[1].is_empty()
  for i, marked in at_pause {
    expect marked.filter(choice => not at_end[i].has(choice)) == []
  }
}
