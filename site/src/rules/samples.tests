// Ballots for the rules' tests to share.
import ./ballots { Id, Stack, StackSize }
import ./marks { Settings, ranked }

// Ballots that have only names on them.
pub fn plain(ranking: [Id], ballots: StackSize) -> Stack {
  Stack.of(ranked(ranking), ballots, Settings {})
}

pub const comeback: List<Stack> = [
  plain([0], 40),
  plain([1], 35),
  plain([2, 3, 1], 12),
  plain([2], 5),
  plain([3, 2, 0], 3),
  plain([3, 1], 5),
  plain([], 7),
]

// Few candidates and small stacks make ties and skipped choices common.
pub type FewId = Int where 0 <= it < 5
pub type FewBallots = Int where 1 <= it <= 4

pub fn stacks_from(marked: [(List<FewId>, FewBallots)]) -> List<Stack> {
  marked.map(((ranking, ballots)) => plain(ranking.map(id => Id(id)), ballots))
}
