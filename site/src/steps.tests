// Steps that the page tests share.
import json
import test_tabs { BrowserTab, css, open_tab, role, wait }
import ./rules/contest { Contest }

pub fn choose(tab: BrowserTab, item: Str) {
  tab.click("Contests")
  tab.click(item)
}

pub fn headline(tab: BrowserTab) -> Text { tab.texts(css("h1")).join("") }

pub fn enter(tab: BrowserTab, field: Str, text: Str) {
  tab.type(field, text)
  tab.press("enter")
}

// Leaves the tab on the screen for entering ballots.
pub fn start_contest(tab: BrowserTab, names: [Str]) {
  choose(tab, "New, empty contest")
  for name in names {
    tab.type("New candidate", name)
    tab.click("Add candidate")
  }
}

pub fn cast(tab: BrowserTab, ballots: Int, ranking: [Str]) {
  for name in ranking { tab.click("Rank {name}") }
  tab.type("Ballots marked this way", "{ballots}")
  tab.click("Add ballots")
}

pub fn paste(tab: BrowserTab, lines: Str) {
  tab.click("Paste ballots")
  tab.type("One ranking on each line", lines)
  tab.click("Add these ballots")
}

// Shows the count of these ballots, between those of Ann, Bo, Cy, Di and Ed who are on them.
pub fn open_pasted(lines: Str) -> BrowserTab {
  tab = open_tab("/")
  start_contest(tab, ["Ann", "Bo", "Cy", "Di", "Ed"].filter(name => lines.contains(name)))
  paste(tab, lines)
  tab.click("See the count")
  tab
}

pub fn decide(tab: BrowserTab, loser: Str, reason: Str = "Coin toss") {
  tab.click(role(:radio, loser))
  tab.type("How it was decided", reason)
  tab.click("Record decision")
}

pub fn settle(tab: BrowserTab) { tab.click("Settle by first choices") }

// The log of decisions, without its dates or warnings.
pub fn log_entries(tab: BrowserTab) -> List<Text> { tab.texts(css(".log :is(b, .reason, .badge)")) }

// The labels on the chart, a round at a time.
pub fn piles(tab: BrowserTab) -> List<Text> { tab.texts(css(".pile-label")) }

pub fn piles_in(tab: BrowserTab, round: Int) -> List<Text> {
  tab.texts(css(".pile-label[data-round='{round}']"))
}

// Whether some lengths on the screen are in the same proportions as these numbers, to a pixel.
pub fn is_to_scale(lengths: [F64], numbers: [Int]) -> Bool {
  if lengths.size != numbers.size { return false }
  scale = lengths.sum() / F64(numbers.sum())
  List.filled_by(lengths.size, i => lengths[i] - F64(numbers[i]) * scale).all(it => it.abs() < 1.0)
}

// The table of rounds, a row at a time.
pub fn rows(tab: BrowserTab) -> List<Text> {
  columns = tab.count(css(".figures thead th"))
  tab.texts(css(".figures tbody :is(td, th)"))
    .chunks(columns)
    .list()
    .map(cells => cells.join(" | "))
}

// The contest as the browser has saved it.
pub fn saved_in(tab: BrowserTab) -> Text {
  tab.stored(:unsent, "contest") else panic("the contest is saved")
}

// Saves over the contest, as another tab would.
pub fn overwrite(tab: BrowserTab, saved: Str, is_heard: Bool = true) {
  tab.store(:unsent, "contest", saved, is_heard: is_heard)
}

pub fn open_saved(contest: Contest) -> BrowserTab {
  tab = open_tab("/")
  overwrite(tab, json.encode(contest))
  tab.reload()
  tab
}

// The tab has to be on the screen for entering ballots.
pub fn open_file(tab: BrowserTab, file: [u8]) {
  tab.add_file("contest.json", "application/json", file)
  tab.type(css("input[type=file]"), "contest.json")
  wait(1s)
}

// Opens a contest's file in another browser, and goes to its count.
pub fn open_elsewhere(file: [u8]) -> BrowserTab {
  tab = open_tab("/", browser: "other")
  tab.click("Enter ballots")
  open_file(tab, file)
  tab.click("See the count")
  tab
}

pub fn open_importer(names: [Str]) -> BrowserTab {
  tab = open_tab("/")
  start_contest(tab, names)
  tab.click("Import a sheet")
  tab
}

// The dialog for sheets has to be open.
pub fn choose_file(tab: BrowserTab, bytes: [u8]) {
  tab.add_file("ballots.csv", "text/csv", bytes)
  tab.type(css("dialog input[type=file]"), "ballots.csv")
  wait(1s)
}
