import test_tabs { BrowserTab, css, open_tab, role, wait }
import ../steps { choose, decide, headline, overwrite, paste, saved_in, start_contest }

with test_tabs

fn open_tie() -> BrowserTab {
  tab = open_tab("/")
  choose(tab, "A tie that decides it")
  tab
}

test "a tie pauses the count, with nobody chosen" {
  tab = open_tie()
  expect headline(tab) == "The count is paused on a tie"
  expect tab.texts(css("fieldset label")) == ["Cormorant", "Dauntless"]
  expect tab.count(css("input:checked")) == 0
  expect tab.texts(css(".rounds button")) == ["Round 1", "Round 2"]
  expect tab.texts(css(".ledger dd")) == ["386", "+ 4", "= 390"]
}

test "a paused count says who is tied, and calls nobody finished" {
  tab = open_tie()
  expect tab.has_text(
    css("#explanation"),
    "Cormorant and Dauntless are tied for last in round 2, with 79 votes each.",
  )
  expect tab.texts(css(".story")) == [
    "It takes 194 votes to win, and nobody has that. Cormorant and Dauntless have 79 each. "
      + "The votes can't separate them, so someone has to decide.",
  ]

  for (name, ending) in [("Dauntless", "Tied for last"), ("Bluebell", "Still standing")] {
    tab.click(css(".chip", text: name))
    expect tab.texts(css(".ending")) == [ending]
  }

  tab.press_in("88 first choices for Bluebell", "enter")
  expect tab.is_visible("Where they are at the pause")
}

test "the rounds tell of the decision, and of the win that it led to" {
  tab = open_tie()
  decide(tab, "Cormorant")

  // Dauntless has 67 + 12 + 52 + 50, and Albatross 94 + 38 + 38.
  expect tab.texts(css(".story")) == ["It takes 176 votes to win, and Dauntless has 181."]
  tab.click("Round 2")
  expect tab.texts(css(".story")) == [
    "It takes 194 votes to win, and nobody has that. Cormorant and Dauntless tied for last with "
      + "79 each, and a recorded decision settled it.",
  ]

  tab.click("Dauntless")
  expect tab.texts(css(".history small")) == ["fourth", "joint third", "second", "first"]
}

test "a decision needs a candidate and a reason" {
  tab = open_tie()
  tab.click("Record decision")
  expect tab.is_visible("Choose who is eliminated.")
  tab.click(role(:radio, "Dauntless"))
  for reason in ["  ", "\u{200b}"] {
    tab.type("How it was decided", reason)
    tab.click("Record decision")
    expect tab.texts(css("form [role=alert]")) == ["Say how it was decided, for the record."]
    expect headline(tab) == "The count is paused on a tie"
  }
}

test "a reason that's too long is refused and kept in its field, and isn't recorded cut short" {
  tab = open_tie()
  reason = "Both agents agreed to a coin toss. ".repeat(6) + "Dauntless objected."
  tab.click(role(:radio, "Dauntless"))
  tab.paste("How it was decided", reason)
  tab.click("Record decision")
  expect tab.texts(css(".log .reason")) == []
  expect tab.texts(css(".toast")).any(it => it.contains("Keep the reason to 200 characters."))
  expect tab.value("How it was decided") == reason
}

test "the decision is kept, and withdrawing it lets the other one be made" {
  tab = open_tie()
  decide(tab, "Cormorant")
  tab.reload()
  expect headline(tab) == "Dauntless started fourth and won"
  expect tab.texts(css(".terms b")) == ["67", "+12", "+52", "+50"]
  expect tab.texts(css(".log b, .log .reason")) == ["Round 2: Cormorant eliminated.", "Coin toss"]
  tab.click("Withdraw the decision against Cormorant in round 2")
  expect tab.count(css("input:checked")) == 0
  decide(tab, "Dauntless")
  expect headline(tab) == "Albatross started first and won"
}

test "drawing lots can go either way, and is recorded" {
  tab = open_tie()
  var results = Set<Text>()
  for _ in 0..12 {
    tab.click("Draw lots")
    expect tab.texts(css(".log .reason")) == ["Lots drawn at random by this page"]
    results.add(headline(tab))
    tab.click("Undo")
  }

  expect results.size == 2
}

// Ann leads, and the other four are tied for last.
fn open_four_way_tie() -> BrowserTab {
  tab = open_tab("/")
  start_contest(tab, ["Bo", "Ann", "Cy", "Di", "Ed"])
  paste(tab, "2: Ann\nBo\nCy\nDi\nEd")
  tab.click("See the count")
  tab
}

test "lots can fall on any of four who are tied, and on nobody else" {
  tab = open_four_way_tie()
  var losers = Set<Text>()
  for _ in 0..40 {
    tab.click("Draw lots")
    for name in tab.texts(css(".pile-label:has([aria-label=Eliminated]) .name")) {
      losers.add(name)
    }

    tab.click("Undo")
  }

  expect losers == Set<Text>.of(["Bo", "Cy", "Di", "Ed"])
}

test "whoever is chosen goes out, and the next tie starts with nobody chosen" {
  tab = open_four_way_tie()
  tied: List<Text> = ["Bo", "Cy", "Di", "Ed"]
  loser = tied[each(0..4)]
  decide(tab, loser)
  expect tab.texts(css(".pile-label:has([aria-label=Eliminated]) .name")) == [loser]
  expect tab.texts(css("fieldset label")) == tied.filter(name => name != loser)
  expect tab.texts(css("legend")) == ["Who is eliminated in round 2?"]
  expect tab.count(css("input:checked")) == 0 and tab.value("How it was decided") == ""
}

test "two tabs can't both decide one tie" {
  here = open_tie()
  paused = saved_in(here)
  decide(here, "Cormorant")
  decided = saved_in(here)

  // The other tab's decision is saved just before this one's, which hasn't heard of it yet.
  overwrite(here, paused)
  wait(1s)
  overwrite(here, decided, is_heard: false)
  decide(here, "Dauntless")
  expect here.is_visible("That tie is no longer waiting for a decision.")
  expect saved_in(here) == decided
}
