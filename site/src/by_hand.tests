// A count as people would do it at a table, for page tests to compare with. It knows candidates
// only by name, and mustn't share any code with rules/.

pub const ran_out = "Exhausted"

// `out` has those who were eliminated, one for each round that has ended.
pub data HandCount { names: List<Text>, papers: List<List<Text>>, out: List<Text> = [] }

pub fn HandCount.standing(self, round: Int) -> List<Text> {
  @names.filter(name => not @out[..round].has(name))
}

pub fn HandCount.holder(self, paper: [Text], round: Int) -> Text {
  paper.first_where(name => not @out[..round].has(name)) else ran_out
}

pub fn HandCount.pile(self, name: Str, round: Int) -> List<List<Text>> {
  @papers.filter(paper => @holder(paper, round) == name)
}

pub fn HandCount.winner(self) -> Text? {
  round = @out.size
  in_play = @papers.size - @pile(ran_out, round).size
  @standing(round).first_where(name => @pile(name, round).size > in_play - @pile(name, round).size)
}

pub fn HandCount.last_placed(self, round: Int) -> List<Text> {
  fewest = @standing(round).map(name => @pile(name, round).size).min()
  @standing(round).filter(name => @pile(name, round).size == fewest)
}

// The papers that go to `receiver` at the end of a round.
pub fn HandCount.moved(self, round: Int, receiver: Str) -> List<List<Text>> {
  @pile(@out[round], round).filter(paper => @holder(paper, round + 1) == receiver)
}

// The names that a paper passes over as it moves at the end of a round.
pub fn HandCount.passed_over(self, paper: [Text], round: Int) -> List<Text> {
  var names = List<Text>(), has_left = false
  for name in paper {
    if name == @holder(paper, round + 1) { break }
    if has_left { names.push(name) }
    if name == @out[round] { has_left = true }
  }

  names
}
