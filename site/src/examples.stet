// Invented contests to start from.
import ./rules/ballot_text
import ./rules/contest { Contest }
import ./rules/files { flaw_in }
import ./rules/marks { Settings }

pub table Example | label: Str                    | title: Str {
  comeback        | "A win from second place"     | "Mayor of Port Alder"
  tie             | "A tie that decides it"       | "Naming the new ferry"
  crowd           | "A crowded field"             | "Council seat, Millrace Ward"
  marks           | "Ballots as voters mark them" | "Harbor commissioner"
}

pub fn Example.contest(self) -> Contest {
  (names, lines) = match self {
    :comeback => (comeback_names, comeback_ballots)
    :tie => (tie_names, tie_ballots)
    :crowd => (crowd_names, crowd_ballots)
    :marks => (marks_names, marks_ballots)
  }

  var contest = Contest(@title)
  for name in names.split(',') {
    contest.add_candidate(name) catch _ { panic("an example has a bad name") }
  }

  _ = ballot_text.add_lines(edit contest, lines) catch _ { panic("an example has a bad line") }
  contest
}

pub fn empty_contest() -> Contest { Contest("Untitled contest") }

// Whether the Contests menu could bring back this very contest.
pub fn is_on_menu(contest: Contest) -> Bool {
  contest == empty_contest() or Example.all.any(example => example.contest() == contest)
}

const comeback_names = "Victor Hale, Imani Okafor, Sofia Reyes, Erik Lind, Jun Tanaka, Mae Brandt"
const comeback_ballots = """
  2143: Hale
  1126: Hale > Lind
  638: Hale > Brandt > Reyes
  1482: Okafor > Reyes
  1019: Okafor > Tanaka > Reyes
  604: Okafor
  758: Reyes > Okafor
  307: Reyes > Tanaka > Okafor
  621: Reyes > Hale
  262: Reyes
  517: Lind > Hale
  433: Lind > Reyes > Okafor
  186: Lind > Brandt > Okafor
  241: Lind
  412: Tanaka > Okafor
  288: Tanaka > Reyes > Okafor
  123: Tanaka > Lind > Hale
  89: Tanaka > Brandt
  71: Tanaka
  218: Brandt > Hale
  167: Brandt > Lind > Reyes
  129: Brandt > Tanaka > Okafor
  92: Brandt > Okafor
  74: Brandt
  46:
  """

const tie_names = "Albatross, Bluebell, Cormorant, Dauntless, Eider"
const tie_ballots = """
  94: Albatross
  38: Albatross > Cormorant
  50: Bluebell > Dauntless
  38: Bluebell > Albatross
  52: Cormorant > Dauntless > Bluebell
  20: Cormorant > Bluebell
  35: Dauntless > Albatross
  23: Dauntless > Cormorant > Bluebell
  9: Dauntless
  12: Eider > Dauntless > Albatross
  7: Eider > Cormorant > Bluebell
  8: Eider > Bluebell
  4: Eider
  3:
  """

const crowd_names = "Ada Moss, Ben Ito, Cleo Park, Dev Rao, Eva Kohl, Finn Bell, Gil Sato, Hana Roy"
const crowd_ballots = """
  612: Moss
  238: Moss > Ito
  421: Ito > Moss
  187: Ito > Park
  152: Ito
  394: Park > Ito
  249: Park > Rao
  311: Rao > Park
  88: Rao > Kohl > Park
  63: Rao > Moss
  204: Kohl > Rao > Park
  107: Kohl > Park
  41: Kohl
  153: Bell > Park
  69: Bell > Kohl > Ito
  52: Bell > Moss
  91: Sato > Bell > Park
  58: Sato > Moss
  43: Sato > Roy > Rao
  49: Roy > Sato > Park
  37: Roy > Ito
  22: Roy
  """

const marks_names = "Nora Quist, Omar Vega, Pia Walsh, Ravi Young"
const marks_ballots = """
  1184: Quist
  231: Quist > Quist > Quist
  46: Quist > overvote > Vega
  835: Vega
  247: Vega > Walsh
  58: skipped > Vega > Quist
  318: Walsh > Vega
  142: Walsh > Quist
  97: Walsh > overvote > Quist
  84: Walsh > skipped > skipped > Vega
  63: Walsh > Young > Walsh > Vega
  71: Walsh
  88: Young > Young > Walsh > Vega
  52: Young > skipped > Quist
  29: Young > overvote > Walsh > Quist
  34: Young
  41: overvote > Quist
  17: skipped > skipped > Vega
  23:
  """

test "each example is what its label says" {
  comeback = Example.comeback.contest().count() else panic("it has ballots")
  expect comeback.rounds[0].tally.votes[..2] == [3907, 3105] and comeback.winner() == 1
  expect Example.tie.contest().count()?.open_tie()?.votes == 79
  expect Example.crowd.contest().count()?.winner() == 2
  for example in Example.all { expect flaw_in(example.contest()) is none }
}

test "the example of marks has every kind, and either setting changes its winner" {
  var contest = Example.marks.contest()
  expect contest.blank_ballots() == 23 and contest.spoiled_ballots() == 41
  expect contest.ballots.has([:candidate(0), :candidate(0), :candidate(0)])
  expect contest.count()?.winner() == 1
  for settings in [Settings { overvotes: :pass_over }, Settings { skips: :two_stop }] {
    contest.set_settings(settings)
    expect contest.count()?.winner() == 0
  }
}
