import test_tabs { css, open_tab, role }
import ./steps { choose, headline, paste }

with test_tabs

test "the arrows step through the rounds, and stop at the ends" {
  tab = open_tab("/")
  for _ in 0..6 { tab.press("left") }
  tab.press("right")
  expect tab.is_visible("Jun Tanaka is eliminated")
}

test "Escape backs out one level at a time" {
  tab = open_tab("/")
  tab.click("Erik Lind")
  tab.press_in("600 ballots from Erik Lind to Sofia Reyes", "enter")
  tab.press_in("433 first choices for Erik Lind", "space")
  for title in ["600 ballots from Erik Lind to Sofia Reyes", "Erik Lind", "Imani Okafor wins"] {
    tab.press("escape")
    expect tab.texts(css(".panel h2")) == [title]
  }
}

test "keys are left to the tie's form, and to the tabs" {
  tab = open_tab("/")
  choose(tab, "A tie that decides it")
  tab.press_in("How it was decided", "p")
  tab.click(role(:radio, "Dauntless"))
  tab.press("left")
  expect tab.is_checked(role(:radio, "Cormorant")) and tab.is_visible("A tie for last place")
  for _ in 0..2 { tab.press_in(css("[role=tab][aria-selected=true]"), "left") }
  expect tab.is_visible("A tie for last place")
}

test "Undo and Help have keys" {
  tab = open_tab("/")
  choose(tab, "A crowded field")
  tab.press("ctrl+z")
  expect headline(tab) == "Imani Okafor started second and won"
  tab.press("ctrl+shift+z")
  expect headline(tab) == "Cleo Park started third and won"
  tab.press("?")
  expect tab.count(css("dialog")) == 1 and tab.is_focused(css("dialog h2:first-child"))
  tab.click("Close")
  expect tab.count(css("dialog")) == 0
}

test "someone with only a keyboard can find out what the marks on a ballot's choices mean" {
  tab = open_tab("/")
  tab.press("?")
  expect tab.texts(css("dialog dd")).has("Never needed")
}

// A ribbon's tooltip is also the heading that comes up on pressing Enter there.
const mouse_only_tips = "[data-tip]:not(button, .strand *)"

test "Help explains every tooltip that the focus can't reach, on each screen" {
  tab = open_tab("/")
  choose(tab, "A tie that decides it")
  tab.click("Draw lots")
  tab.click("Enter ballots")

  // This makes the decision lapse, and the count then either ends or comes to another tie.
  paste(tab, each("Dauntless", "Dauntless\nCormorant"))
  if each(false, true) {
    tab.click("See the count")
    tab.press_in("31 first choices for Eider", "enter")
  }

  tab.click("Help")
  explained = tab.texts(css("dialog dd"))
    .sum(words => tab.count(css("main {mouse_only_tips}[data-tip=\"{words}\"]")))
  expect tab.count(css("main {mouse_only_tips}")) == explained and explained > 0
}

test "Help has one line for each way that a mark is shown" {
  tab = open_tab("/")
  tab.click("Help")
  expect tab.texts(css(".key li")) == [
    "Name", "Name skipped", "Name", "Name", "overvote passed over", "overvote stopped here",
    "overvote would stop here", "Name",
  ]

  expect tab.texts(css(".key dd")).map(words => words.words().list()[..2].join(" ")) == [
    "Counted here", "Already out", "Counted here", "Never needed", "Passed over:", "The ballot",
    "The ballot", "Can't count,",
  ]
}
