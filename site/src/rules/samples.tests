// Ballots, contests and decisions for the tests to share.
import random
import ../by_hand { HandCount }
import ./ballot_text { add_lines }
import ./ballots { Id, Stack, StackSize }
import ./contest { Contest }
import ./count { Count }
import ./marks { Mark, Settings, ranked }
import ./outcome { Decision, Tie }

// A digit is a candidate, "o" an overvote, "-" a skip and "x" a removed candidate.
pub fn marked(text: Str) -> List<Mark> {
  text.bytes.map(byte => match byte {
    'o' => Mark.overvote
    '-' => :skipped
    'x' => :removed
    else => :candidate(Id(byte - '0'))
  })
}

pub const every_setting: List<Settings> = [
  Settings {},
  Settings { overvotes: :pass_over },
  Settings { skips: :two_stop },
  Settings { overvotes: :pass_over, skips: :two_stop },
]

// Every way of marking so many ranks, among two candidates.
pub fn every_marking(ranks: Int) -> List<List<Mark>> {
  if ranks == 0 { return [[]] }
  every_marking(ranks - 1).flat_map(start => marked("01o-").map(mark => start + [mark]))
}

// Ballots that have only names on them.
pub fn plain(ranking: [Id], ballots: StackSize) -> Stack {
  Stack.of(ranked(ranking), ballots, Settings {})
}

const comeback: List<Stack> = [
  plain([0], 40),
  plain([1], 35),
  plain([2, 3, 1], 12),
  plain([2], 5),
  plain([3, 2, 0], 3),
  plain([3, 1], 5),
  plain([], 7),
]

// 3 goes out, and then 2, and 1 wins.
pub fn comeback_count() -> Count {
  Count.of([0, 1, 2, 3], comeback, []) else panic("there are ballots")
}

// Few candidates and small stacks make ties and skipped choices common.
pub type FewId = Int where 0 <= it < 5
pub type FewBallots = Int where 1 <= it <= 4

pub fn stacks_from(marked: [(List<FewId>, FewBallots)]) -> List<Stack> {
  marked.map(((ranking, ballots)) => plain(ranking.map(id => Id(id)), ballots))
}

// `lines` has its ballots, as they would be pasted.
pub fn contest_of(names: [Str], lines: Str = "") -> Contest {
  var contest = Contest("Test")
  for name in names { contest.add_candidate(name) }
  _ = add_lines(edit contest, lines)
  contest
}

// What a line adds to a contest that has no ballots, or none if it's refused.
pub fn added_by(take contest: Contest, line: Str) -> (Int, List<Id>)? {
  _ = add_lines(edit contest, line) catch _ { return none }
  stack = contest.stacks()[0]
  (Int(stack.ballots), stack.ranking)
}

// Bo and Cy are tied in round 2, and Cy has fewer first choices.
pub const one_tie = "8: Ann\n5: Bo\n3: Cy > Bo\n2: Di > Cy > Bo"

pub fn waiting_in(contest: Contest) -> Tie {
  contest.count()?.open_tie() else panic("there's a tie")
}

pub fn coin_toss(tie: Tie, eliminated: Id) -> Decision {
  Decision { tie, eliminated, reason: "Coin toss", recorded_at: Clock.now() }
}

// It has no papers yet. This is here so that by_hand.tests needn't import any of the rules.
pub fn hand_count_for(names: [Str], settings: Settings) -> HandCount {
  HandCount {
    names: names.map(name => Text(name)),
    passes_overvotes: settings.overvotes == :pass_over,
    two_skips_stop: settings.skips == :two_stop,
  }
}

// So few ballots make ties common.
pub fn random_contest(seed: Int) -> (Contest, HandCount) {
  names = ["Ann", "Bo", "Cy", "Di", "Ed"]
  settings = every_setting[seed % 4]
  var rng = random.new(seed), contest = contest_of(names), hand = hand_count_for(names, settings)
  contest.set_settings(settings)
  var marks = hand.names + ["overvote", "skipped", "skipped"]
  for _ in 0..20 {
    rng.shuffle(edit marks)
    _ = add_lines(edit contest, marks[..5].join(" > "))
    hand.add(marks[..5])
  }

  (contest, hand)
}
