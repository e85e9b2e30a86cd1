// A count as people would do it at a table, for page tests to compare with. It knows candidates
// only by name, and mustn't share any code with rules/.

pub const ran_out = "Exhausted"

// A paper has a name, "overvote" or "skipped" at each rank. `papers` has the valid ones, and `out`
// has those who were eliminated, one for each round that has ended.
pub data HandCount {
  names: List<Text>,
  papers: List<List<Text>> = [],
  out: List<Text> = [],
  passes_overvotes: Bool = false,
  two_skips_stop: Bool = false,
  blank: Int = 0,
  spoiled: Int = 0,
}

pub fn HandCount.add(edit self, paper: List<Text>) {
  if paper.all(mark => mark == "skipped") {
    @blank += 1
  } else if @holder(paper, 0) == ran_out {
    @spoiled += 1
  } else {
    @papers.push(paper)
  }
}

// Reads a paper from the top, and gives who it counts for, or else why it counts for nobody.
pub fn HandCount.finish(self, paper: [Text], round: Int) -> Text {
  var skips = 0
  for mark in paper {
    if mark == "skipped" {
      skips += 1
      continue
    }

    if skips >= 2 and @two_skips_stop { return "Stopped at skipped ranks" }
    if mark == "overvote" and not @passes_overvotes { return "Stopped at an overvote" }
    if @standing(round).has(mark) { return mark }
    skips = 0
  }

  "Ran out of choices"
}

pub fn HandCount.standing(self, round: Int) -> List<Text> {
  @names.filter(name => not @out[..round].has(name))
}

pub fn HandCount.holder(self, paper: [Text], round: Int) -> Text {
  finish = @finish(paper, round)
  if @names.has(finish) { finish } else { ran_out }
}

pub fn HandCount.pile(self, name: Str, round: Int) -> List<List<Text>> {
  @papers.filter(paper => @holder(paper, round) == name)
}

pub fn HandCount.winner(self) -> Text? {
  round = @out.size
  in_play = @papers.size - @pile(ran_out, round).size
  @standing(round).first_where(name => @pile(name, round).size > in_play - @pile(name, round).size)
}

pub fn HandCount.last_placed(self, round: Int) -> List<Text> {
  fewest = @standing(round).map(name => @pile(name, round).size).min()
  @standing(round).filter(name => @pile(name, round).size == fewest)
}

// Which of those who are tied had the fewest first choices, if only one did, and the reason to
// give.
pub fn HandCount.look_back(self, tied: [Text]) -> (Text, Text)? {
  firsts = tied.map(name => (@pile(name, 0).size, copy name)).sorted()
  if firsts[0].0 == firsts[1].0 { return none }
  var reason = "Fewest first choices: {firsts[0].0}, against {firsts[1].0}"
  for at in 2..firsts.size {
    reason.add("{if at == firsts.size - 1 { " and" } else { "," }} {firsts[at].0}")
  }

  (firsts[0].1, reason)
}

// The papers that go to `receiver` at the end of a round.
pub fn HandCount.moved(self, round: Int, receiver: Str) -> List<List<Text>> {
  @pile(@out[round], round).filter(paper => @holder(paper, round + 1) == receiver)
}

// The names that a paper passes over as it moves at the end of a round.
pub fn HandCount.passed_over(self, paper: [Text], round: Int) -> List<Text> {
  var names = List<Text>(), has_left = false
  for rank, name in paper {
    // It gets this far only if someone who was marked here, and was never out, would have had it.
    reached = HandCount { ..self, names: @names + ["?"], papers: [] }.finish(
      paper[..rank].list() + ["?"],
      round + 1,
    )
    if reached != "?" or name == @holder(paper, round + 1) { break }
    if has_left and @names.has(name) and not paper[..rank].has(name) { names.push(name) }
    if name == @out[round] { has_left = true }
  }

  names
}
