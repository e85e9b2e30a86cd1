// Ballots for the rules' tests to share.
import ./ballots { Id, Stack }

pub const comeback: List<Stack> = [
  Stack { ranking: [0], ballots: 40 },
  Stack { ranking: [1], ballots: 35 },
  Stack { ranking: [2, 3, 1], ballots: 12 },
  Stack { ranking: [2], ballots: 5 },
  Stack { ranking: [3, 2, 0], ballots: 3 },
  Stack { ranking: [3, 1], ballots: 5 },
  Stack { ranking: [], ballots: 7 },
]

// Few candidates and small stacks make ties and skipped choices common.
pub type FewId = Int where 0 <= it < 5
pub type FewBallots = Int where 1 <= it <= 4

pub fn stacks_from(marked: [(List<FewId>, FewBallots)]) -> List<Stack> {
  marked.map(((ranking, ballots)) => Stack { ranking: ranking.map(id => Id(id)), ballots })
}
