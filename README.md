# Where the Votes Went

A ranked ballot explorer for the staff of a results center, who have to explain how a candidate who
started second came to win. It follows bundles of votes from one eliminated candidate to the next,
and shows how the winner's total was assembled.

It's a web page with no server, written in Stet. Stet's pages are experimental, and this one has
been tried only in Chromium. Its contests are invented, and it isn't meant for a real count.

    stet run --watch    # serves it at http://127.0.0.1:8080, and needs Node 22.15 or later
    stet prove          # proves the claims
    stet test           # runs the tests
    stet release        # writes the site to site/dist

## Using it

- **Read the result.** The top of the page explains it in words that you can copy.
- **Step through the rounds,** or replay them. Each says who went out, where their ballots went and
  who was skipped.
- **Center a candidate** by picking their name, to see the bundles that arrived and left.
- **Follow a bundle** by picking its ribbon. The chart and the table then have only those ballots,
  down to where they finished, stopped or ran out of choices. Pick a ribbon there to narrow it.
- **See why ballots are exhausted** in the table, by centering that pile, or by following a bundle.
- **Decide a tie.** Record who goes out and how that was decided, or have the page draw lots.
  Or press "Settle by first choices", to look back to round 1 at this tie and at later ones.
- **Enter ballots** on a ballot paper, or paste lines such as `120: Okafor > Reyes`. The Contests
  menu has four examples and an empty contest.
- **Import a sheet,** as a CSV file or as rows pasted from a spreadsheet.
- **Choose how overvotes and skipped ranks are read,** under "Reading the marks" on the same screen.

The browser keeps one contest, even through a crash, and you can download it and open it elsewhere.
The page asks before it replaces a contest that has any of your work in it. Changes can be undone
until the page is reloaded, or another tab changes the contest. Press `?` for the keys, and for what
the marks on a ballot mean.

## The rules

The brief gives three:

1. In every round, candidates' votes plus exhausted ballots equal the number of valid ballots.
2. A transfer skips anyone who is already eliminated.
3. A tie for last place pauses for a recorded decision, and is never settled by list order.

Where it's silent, the page decides as follows.

- A candidate wins with more than half of the ballots still in play. That ends the count, even if
  others are tied for last, since no decision could change the winner.
- One candidate goes out in each round. So a tie on no votes pauses too, as does a dead heat between
  the last two.
- A decision settles one exact tie: the same round, candidates and number of votes. If the ballots
  change so that the count doesn't come to that tie, the decision stays in the log, marked "No
  longer applies". It applies again if that tie comes back.
- Removing a candidate strikes them from every ballot, and drops the decisions on their ties. It
  never makes a skipped rank, or joins two: between two skips, the rank stays, marked "removed".
- Undo and Redo, by key or button, never leave a number, name or title that nobody entered. In a
  dialog, their keys take back or restore the text that's waiting there. In any other field they do
  nothing.
- Undo and Redo don't erase a change that another tab has saved.
- A contest that an earlier version saved or downloaded opens with the default settings, and counts
  as it did. That version may not see, or be able to read, the changes that are made from then on.
- A title has up to 80 characters, a name up to 40 with no `>`, and a decision's reason up to 200.
  Each has to show something. Two names can't differ only in case, extra spaces or invisible
  characters. Nobody can be called "Exhausted" or "Ran out of choices".
- A file that breaks one of these rules is refused, and the page says why. An earlier version let
  such titles, names and reasons in. If the browser holds a contest that has one, it's kept and
  counted as it was, under a warning, and can't be downloaded until it's corrected. So a decision
  with an empty reason still settles its tie.

**Settling ties by first choices**

- A press records a decision against the tied candidate who had the fewest votes in round 1, and
  does the same at each later tie that has no decision. It ignores what's picked or typed in the
  form, and the page says how many ties it settled.
- It goes on until someone wins, or until two or more in a tie share the fewest first choices. That
  tie stays paused, for a decision by hand or by lots. The press doesn't look at later rounds, or
  draw lots itself.
- The reason gives that candidate's first choices and then the others', smallest first, as in
  "Fewest first choices: 4, against 5 and 6". They stay as they were when it was recorded.
- A press changes no ballot, setting or earlier decision, and is one step to undo. It's refused if
  another tab has changed the contest so that the form's tie is no longer waiting.
- These are ordinary decisions, and the button isn't a setting. So one applies for as long as its
  tie does, even if the first choices change, and a new tie waits for another press.
- Whoever goes out for "Fewest first choices:" still has fewer than everyone else in their tie, or
  the page warns. That goes for any decision that applies and whose reason begins with just those
  words, even if it was typed by hand or saved by an earlier version.
- The warning is beside the result on both screens, and on that entry in the log. It gives the round
  and today's first choices for those who were tied, and says that the decision can be withdrawn. It
  goes once it's no longer true. It isn't part of the explanation that's copied.

**Reading a ballot**

- A ballot's marks are kept, and are read in rank order at each count, by the contest's two
  settings. An overvote stops the ballot (the default), or is passed over. Skipped ranks are passed
  over (the default), or two in a row stop the ballot. Skips after its last mark never stop it.
- Skips after a ballot's last mark aren't kept, so `Cy > skipped` is listed with `Cy`.
- A repeated name is passed over, and isn't a skipped rank. Nor is an overvote that's passed over.
- Every ballot is exactly one of valid, blank and spoiled. It's blank if it has only skips, and
  spoiled if it has marks but can't reach any candidate. Those two are set aside, and are neither
  valid nor exhausted.
- A ballot never counts for anyone who is marked only after its stop.
- A valid ballot is exhausted once everyone before its stop, or its end, is out. Its one reason is
  the first that it meets: overvote, skipped ranks or no choice left. In every round, the reasons
  add up to the exhausted ballots.
- Changing a setting changes no ballot's marks, so changing it back gives the same count.

**Pasted lines and sheets**

- A rank holds a name, "overvote", or a skip: "skipped", "undervote" or, in a sheet, nothing. Such a
  word is refused if it also fits a candidate.
- A name is matched by how it looks, to a whole name or else to one word of a name. It's refused if
  it fits two candidates. So is a line such as `2001: Odyssey`, if that could be either a name, or a
  number and a name.
- Something with no letter or digit, in any script, isn't a word of a name. So "-" doesn't fit
  "Pool - indoor", but only a candidate whose whole name it is. Otherwise a sheet asks about it, and
  a pasted line is refused. Any numeral counts as a digit, even "Ⅷ".
- A sheet is a CSV file in UTF-8, or pasted rows, with tabs or else as such a file has them. Its
  first row names the columns "Rank 1" up to at most "Rank 10", in any order or case, with or
  without the space, and with none missing or twice. An optional "Count" says how many ballots a row
  stands for. Other columns and empty lines are ignored.
- The message after an import names every column that was ignored, as written and in order. It gives
  a nameless one by its number, unless that's all empty. If it names any, it stays until it's
  dismissed, and where there's no Count column, it says that each row was taken as one ballot.
- A Count that's empty or left off is a mistake, since it may mean none or many, unless every cell
  of its row is empty. Such a row is ignored, or is one blank ballot if there's no Count column.
- A row may leave off its last cells, but is refused if it has more than the first row. Rows are
  numbered as a spreadsheet numbers them.
- A sheet is refused if any cell holds both a line break and the sheet's separator, whether that's a
  tab or a comma, since two stray quote marks make one such cell of all the rows between them. The
  page gives the row where it begins. Other cells can be on several lines.
- Names in a sheet that fit nobody are listed, and become candidates if staff agree. Each spelling
  that looks different is another candidate. The sheet is refused if a new candidate would make one
  of its other cells unclear, as a new "Ann Lee" does to a "Lee" that fitted only Bo Lee.
- A paste or an import is one step to undo. Any mistake refuses all of it, and the page says where.

## Limits

### Size and speed

- A contest has up to 10 candidates, a ballot has up to 10 ranks, and up to 10,000,000 ballots can
  be marked the same way.
- A browser has room for about 180,000 ballots of ten ranks that are all marked differently. Past
  that, the page says that it couldn't save, and goes on counting.
- With 100,000 such ballots, an import takes about three seconds, and each later change about one.
  A press that settles eight ties takes about three. Pasting them as lines, or listing all of a
  large bundle's rankings, can take more than ten.

### Entering ballots

- A double click on "Add as blank" adds one more blank ballot than you asked for.
- Changing the title clears the ballot paper. If you go straight from typing a title to the paper,
  your first pick is lost, so press Enter first.
- A German or French browser refuses both "1,200" and "1.200" in a field for a number of ballots.
  Type "1200".
- The page doesn't show which names it matched by one word, so "none" is a vote for "None of these".
- Names that only look alike aren't refused. "O'Neil" and "O’Neil" can both run, as can a Latin and
  a Cyrillic "Ann". A name or a reason can be made of a blank Braille cell or control characters.
- Unfinished entries aren't saved. A half-marked ballot or a half-typed reason goes when its screen
  is left, and text that's waiting to be added goes at a reload.
- If two tabs save within about 5 ms of each other, one change can be lost with no message, since a
  browser has no lock on this storage.

### Importing a sheet

- The page doesn't guess what a column means. One called "Votes" or "Rank #2" is ignored, and the
  rows are added without it. So read the message, and if need be, undo and rename the column.
- Check the totals after an import. A file that's imported twice counts twice, and a last row such
  as `Total,18,` adds 18 blank ballots. A file that's cut off in a row loses that row's later ranks.
  In a sheet of one column, blank ballots are dropped as empty lines.
- Pasted CSV rows with a tab anywhere in them are read as rows with tabs, and so can be refused for
  having no Rank column.
- A real note that has both a line break and the sheet's separator is refused, so take out one of
  them. Two stray quote marks with only one of those between them, such as two ditto marks in one
  row, are still read as the ends of one cell. That can move or lose a row's marks with no message.
  In a CSV file, write a ditto mark as `""""`.

### Explaining a result

- A winner with 5,000 of 10,001 valid ballots is given "50.0%" of them.
- "Took the lead" gives only the last time that the winner did, so it can leave out an earlier lead.
  It's also said of a winner who was never behind, but was level in one round.
- A candidate can be called "Total", like the table's last row.
- Where two ribbons cross, a click on the dark one often follows the pale one. The panel names the
  bundle that was followed.
- The log of decisions isn't an audit trail. A decision can be withdrawn or undone with no trace, so
  lots can be drawn until they suit.

## What's proved

The proofs cover the rules in site/src/rules, and say nothing of a step that crashes or hangs. They
don't cover how pasted text or a sheet is split into ballots and marks, what's drawn or put into
words, or that a button calls the right rule. Nor do they cover Undo, Redo or opening another
contest, which replace the whole contest and aren't called edits below.

A *stack* is all the ballots that are marked the same way. A ballot's *stop* is the overvote, or the
second skip in a row, at which the settings end it.

**Reading a ballot**

- It counts for whoever is standing and marked highest, unless an overvote or two skips above them
  stop it, as the settings say. It never counts for anyone who is marked only after its stop.
- It's exactly one of valid, blank and spoiled, and those add up to all that were entered.
- If it's exhausted, the reason given is the first that it meets. That's "no choice left" only if
  nothing stops it.
- Changing a setting changes nothing else, so changing it back gives the very same contest. No other
  edit changes a setting.

**The count**

- It has every candidate, and every valid ballot that was entered.
- In every round, votes plus exhausted ballots equal the valid ballots. The exhausted ballots are
  rightly divided among the three reasons.
- Each ballot counts for its highest choice who is still standing, and is exhausted only if it has
  none before its stop. Ballots leave only the candidate who has just gone out, and never go to one
  who is out.
- The winner is whoever has a majority of the ballots in play in the last round, and nobody is
  eliminated once someone has one. Nobody goes out while someone with fewer votes stays in.
- It can't go on forever, or run out of candidates or of ballots in play. It stops with a winner, or
  else with the tie that's waiting for a decision.

**Ties**

- If nobody has a majority and last place is shared, the count pauses and nobody goes out, unless
  there's a decision for that very tie. Then it eliminates the candidate named there.
- Reordering a contest's lists of candidates, ballots or decisions changes no round's outcome.
  Entering the candidates afresh in another order is only tested.
- Drawing lots is one draw, in which each tied candidate has one lot. That the browser's random
  numbers are fair is taken on trust.
- A decision is recorded only for the tie that's waiting, and only with a reason that isn't blank.
  No edit gives one tie two decisions.
- Withdrawing a decision keeps every other. The only other edit that drops any is removing a
  candidate, which drops just those on their ties.
- Settling by first choices adds as many decisions as it reports, and changes no ballot, candidate,
  setting or earlier decision. If it's refused, it changes nothing.
- Each decision that it adds is against someone who, at the time of the press, has fewer first
  choices than everyone else in that tie. A later change to the ballots or settings can make that
  untrue while the decision still applies.
- Unless it's refused, it leaves the count paused only where two or more share the fewest.
- The decisions that are picked out for a warning are exactly those that the count uses, whose
  reason begins "Fewest first choices:", and whose candidate doesn't have fewer than everyone else
  in the tie. The button's reasons all begin that way. Showing the warning is only tested.

**Bundles**

- The bundles that arrive at a candidate add up to exactly their votes, and so do those that leave
  one who goes out. Each has the right sender and number of ballots, and is listed once.
- Following a bundle keeps the ballots that were in it, once each, and no others. So does narrowing
  it, and each step has the right sender and number of ballots.
- Each choice on a ballot is rightly marked as counted, skipped or not needed, in the rounds so far.
  A bundle is never said to have skipped someone who was still standing.
- A ballot is marked as stopped only at its stop, and only if it counts for nobody. A bundle is
  said to be exhausted for one reason only if all of its ballots are.

**Entering a contest**

- Adding, correcting or removing a stack of ballots changes no other. Adding or renaming a candidate
  changes nobody else, and no ballot.
- Removing a candidate leaves the number of ballots as it was. Each ballot keeps its other names and
  overvotes in order, and gains no skip and no two skips in a row. Adding together the stacks that
  become alike is only tested.
- Adding one stack is refused only if it has too many ranks, names someone who isn't running, or
  would make too many marked the same way. Which pastes and sheets are refused is only tested.
- A paste or an import adds as many ballots as it reports, and takes none from any stack. One that's
  refused changes nothing. An import adds no candidate but those on the list that was agreed to.
  It isn't proved that every row is read, or read rightly.
- A mark that's looked up among the candidates is taken for one only if it looks like their whole
  name, or like a word of it that has a letter or digit, with or without the punctuation around it.
  That a good name is found, and that the right text is looked up, are only tested.
- A file is opened or written only if its title, names and reasons are within the limits above, none
  is blank, and no name is another's or the exhausted pile's. No edit of such a contest breaks that.

## What's checked as the page runs

- A saved or opened contest is refused if its ballots or decisions don't fit its candidates, if a
  ballot has more than ten ranks, or if it has two decisions for one tie.
- An index or a sum that's out of range stops with an error, and doesn't give a wrong figure. It
  isn't proved that this never happens.

## What's only tested

- Which texts show nothing, which names look alike, what's a letter, a digit or punctuation, that
  the limits on length and number are the ones above, and that a good title, name or reason is
  taken, or a candidate removed, when asked.
- That every pasted line and every row of a sheet is read, which ballots it stands for, and which
  names are new. Random sheets with stray quote marks are refused or keep every row, and random
  extra columns are all named in the message.
- That settling by first choices isn't refused when its tie is waiting, that the count then uses
  each of its decisions, and which figures their reasons give. 200 random contests are compared with
  a count by hand. So are the warnings that the page shows for 40.
- That removing a candidate lets no ballot past its stop, for every way of marking six ranks among
  two candidates.
- That a bundle's note names everyone it skipped, and which of a ballot's other marks are shown as
  passed over.
- Saving, Undo, two tabs, asking before a contest is replaced, and that a file is read back as the
  contest that was written, or that an earlier version wrote. A crash was tried by hand, and the
  tests only check where it's saved.
- That the keys for Undo and Redo leave only what was entered. Random sessions press them in
  Chromium, in fields, on buttons and in a dialog. The page relies on the browser to say which field
  its own Undo is about to change.
- Everything that's drawn or put into words, and what each control does. Page tests read back the
  figures, and compare them with answers that were worked out separately. Twenty random contests,
  eight of them with every kind of mark, are taken through their ties on the page, and compared with
  a count done paper by paper. The largest tests have 10 candidates and a few thousand different
  rankings, and a sheet of 100,000 rows. 100,000 different ballots were tried by hand.

## The code

| In site/src | What it has |
|-|-|
| rules/ | Marks, the count, its bundles, the contest, its files and sheets, with their claims |
| drawing/ | The geometry of the two drawings |
| story/ | The sentences |
| store.stet, focus.stet | What's saved, and what's being looked at |
| views/ | The screens, each part with its styles and its page tests |

The page uses Stet's look, data tables, sortable list, undo, file button, dialogs, toasts, tabs,
menus, tooltips, shortcuts and icons. It leaves three parts that might have fitted:

- **extra/zoomable,** since the chart stretches to fit and its labels are buttons at a readable size.
- **combobox's MultiSelect,** since ten names are quicker to mark on a ballot paper than to type.
- **extra/panes,** since the panel beside the chart has to move below it on a phone.
