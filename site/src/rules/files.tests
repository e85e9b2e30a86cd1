import ./marks { Settings }
import ./samples { coin_toss, contest_of, marked, waiting_in }

fn decided() -> Contest {
  var contest = contest_of(["Ann Lee", "Bo", "Cy"], lines: "5: Ann Lee\n3: Bo\n3: Cy")
  contest.record(coin_toss(waiting_in(contest), 1))
  contest
}

test "a file is read back as the contest that it was made from" {
  expect read_contest(write_contest(decided())) == decided()
}

test "a file has every kind of mark, and the settings" {
  var contest = decided()
  contest.add_ballots(marked("0-x-o01"), 2)
  contest.set_settings(Settings { overvotes: :pass_over, skips: :two_stop })
  file = write_contest(contest)
  expect read_contest(file) == contest

  // Files that have been downloaded depend on these staying as they are.
  expect file.contains("[[0,-2,-3,-2,-1,0,1],2]")
  expect file.contains(`"settings":{"overvotes":"pass_over","skips":"two_stop"}`)
}

test "the longest ranking that an earlier version could save is read, with the default settings" {
  candidates = List.filled_by(10, id => `{"id":` + "{id}" + `,"name":"Number ` + "{id}" + `"}`)
  contest = read_contest(
    `{"title":"Old","ballots":[[[9,8,7,6,5,4,3,2,1,0],7]],"candidates":[`
      + candidates.join(",")
      + "]}"
  )

  expect contest.ballots.get(marked("9876543210")) == 7
  expect contest.settings == Settings { overvotes: :stop, skips: :pass_over }
}

test "a file is held to what the forms ask for" {
  file = json.encode(decided())
  for (good, bad, flaw) in [
    ("Test", " ", Flaw.bad_title),
    ("Test", "x".repeat(81), Flaw.bad_title),
    ("Cy", "\u{ad}", :bad_name),
    ("Cy", "x".repeat(41), Flaw.bad_name),
    ("Cy", "Cy > Bo", :bad_name),
    ("Cy", "Exhausted", :pile_name),
    ("Cy", "Bo", :same_names),
    ("Cy", " BO", :same_names),
    ("Cy", "Ann  Lee", :same_names),
    ("Coin toss", "", :bad_reason),
    ("Coin toss", " \u{200b}", :bad_reason),
    ("Coin toss", "x".repeat(201), Flaw.bad_reason),
    ("[1,2]", "[2,1]", :bad_tie),
    ("[1,2]", "[1,1]", :bad_tie),
    ("[1,2]", "[1]", :bad_tie),
    (`"votes":3`, `"votes":-3`, :bad_tie),
    ("Cy", "", :unreadable),
    (`"title"`, `"pages":3,"title"`, :unreadable),
  ] {
    expect read_contest(file.replace(good, bad)) fails flaw
  }
}

test "a flaw's message gives the limit" {
  expect Flaw.bad_title.message == "The title has to have from 1 to 80 characters."
  expect Flaw.bad_name.message == "Each name has to have from 1 to 40 characters, and no “>”."
  expect Flaw.bad_reason.message == "Each decision has to have a reason, of up to 200 characters."
}
