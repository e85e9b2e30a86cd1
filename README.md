# Where the Votes Went

This page is for the staff of a results center, who have to explain how a candidate who started
second came to win. In a ranked count, the last candidate is eliminated in each round, and their
ballots move on to their next choices. The page follows those ballots from one candidate to the
next, and shows how the winner's total was assembled.

Its contests are invented, and it isn't meant for a real count. It's written in Stet, and has no
server. Stet's pages are experimental, and this one has been tried only in Chromium.

## Running it

You need Stet, and Node 22.15 or later. Run this in the project's folder, and then open
http://127.0.0.1:8080.

    stet run --watch

`stet prove` proves the claims, `stet test` runs the tests, and `stet release` writes the site to
site/dist.

## An example

1. Open the Contests menu, and choose "New, empty contest".
2. Type Ann in the field "New candidate", and click "Add". Do the same for Bo, Cy and Di.
3. Click "Paste ballots", paste these lines, and click "Add these ballots". Each line gives a number
   of ballots, and then their choices in order.

   ```
   40: Ann
   35: Bo
   12: Cy > Di > Bo
   5: Cy
   8: Di > Bo
   ```

4. Click "See the count". The page says "Bo started second and won", and explains it in words that
   you can copy:

   > Bo began with 35 first choices, 5 behind Ann. Over 2 eliminations, transfers added 20 votes,
   > while Ann gained 0. Bo took the lead in round 2, and won with 55 of the 95 ballots still in
   > play (57.9%, or 55.0% of all valid ballots).

5. Look beside the chart, under "Where those votes came from". Bo's total is 35 first choices, 8
   from Di and 12 from Cy. The last has the note "12 skipped Di, already out", since Di went out
   before Cy did.
6. Click "From Cy" to follow those 12 ballots. The chart now has only them, and "Where they
   finished" shows that all 12 finished with Bo. "Stop following" brings back the whole count.

## Words that are used here

- An *overvote* is a rank at which a voter marked more than one candidate, and a *skip* is a rank
  that they left empty.
- A ballot's *stop* is the overvote, or the second skip in a row, at which the contest's settings
  end it. Many ballots have none.
- A ballot is *exhausted* once everyone before its stop, or its end, is out. Until then it's *in
  play*. The five ballots for Cy alone are exhausted in the example.
- A *stack* is all the ballots that are marked the same way. The example has five stacks.
- A *bundle* is the ballots that reach a candidate, or become exhausted, together: as first choices,
  or from one eliminated candidate. The chart draws it as a ribbon.
- *A press* is one use of the button "Settle by first choices", which is offered at a tie.

## Explaining a contest of your own

Enter it on the screen "Enter ballots". You can mark a ballot paper, paste lines as above, or import
a spreadsheet. "Reading the marks" has the two settings, for overvotes and skips. The Contests menu
also has four examples to start from. Then go to "The count".

- Step through the rounds, or replay them. Each says who went out, where their ballots went and who
  was skipped.
- Pick a candidate's name to center them, and see the bundles that arrived and left.
- Pick a ribbon to follow its bundle. The chart and the table then have only those ballots, down to
  where they finished, stopped or ran out of choices. Pick a ribbon there to narrow it.
- To see why ballots are exhausted, read the table, center that pile or follow a bundle.
- If the count pauses on a tie, record who goes out and how that was decided. Or have the page draw
  lots, or settle it by first choices.

The `?` key lists the other keys, and says what the marks on a ballot mean.

## The rules

The first three come from the brief, SPEC.md. The rest were decided where it's silent.

### The count

- In every round, candidates' votes plus exhausted ballots equal the number of valid ballots.
- A transfer skips anyone who is already eliminated.
- A tie for last place pauses for a recorded decision, and is never settled by list order.
- A candidate wins with more than half of the ballots still in play. That ends the count, even if
  others are tied for last, since no decision could change the winner.
- One candidate goes out in each round. So a tie on no votes pauses too, as does a dead heat between
  the last two.

### Reading a ballot

- A ballot's marks are kept, and are read in rank order at each count. So changing a setting and
  then changing it back gives the same count.
- An overvote stops the ballot (the default), or is passed over. Skips are passed over (the
  default), or two in a row stop it. It never counts for anyone who is marked only after its stop.
- Skips after a ballot's last mark aren't kept and never stop it, so `Cy > skipped` is just `Cy`.
- A repeated name is passed over, and isn't a skip. Nor is an overvote that's passed over.
- Every ballot is exactly one of valid, blank and spoiled. It's blank if it has only skips, and
  spoiled if it has marks but can't reach any candidate. Those two are set aside, and are never
  called exhausted.
- An exhausted ballot has one reason, the first that it meets: overvote, skipped ranks or no choice
  left. In every round, the reasons add up to the exhausted ballots.

### Ties

- A decision settles one exact tie: the same round, candidates and number of votes. While the count
  doesn't come to that tie, the decision stays in the log, marked "No longer applies". It applies
  again if the tie comes back, and it can be withdrawn.
- A press records a decision against the tied candidate who had the fewest votes in round 1, and
  does the same at each later tie that has no decision. It changes nothing else, ignores what's
  picked or typed in the form, and says how many ties it settled.
- It goes on until someone wins, or until two or more in a tie share the fewest first choices. That
  tie waits for a decision by hand or by lots, since a press looks at no other round and draws none.
- A press is refused if another tab has changed the contest so that the form's tie isn't waiting.
- A press's reason gives that candidate's first choices and then the others', smallest first, as in
  "Fewest first choices: 4, against 5 and 6". If the first choices later change, the decision keeps
  those figures and applies for as long as its tie does. A new tie waits for another press.
- The page warns if a decision applies, its reason begins "Fewest first choices:", and its candidate
  doesn't now have fewer than everyone else in the tie. That goes for a reason that was typed by
  hand, or saved by an earlier version, too.
- While the warning is true, it's beside the result on both screens and on that entry in the log,
  but not in the text that's copied. It gives the round and today's first choices for those who were
  tied, and says that the decision can be withdrawn.

### Candidates, titles and reasons

- A title has up to 80 characters, a name up to 40 with no `>`, and a decision's reason up to 200.
  Each has to show something. Two names can't differ only in case, extra spaces or invisible
  characters. Nobody can be called "Exhausted" or "Ran out of choices".
- Removing a candidate strikes them from every ballot, and drops the decisions on their ties. It
  never makes a skip, or joins two: between two skips, the rank stays, marked "removed". It's
  refused if it would make a stack too large.

### Pasted lines and sheets

- Any mistake refuses the whole paste or import, and the page says where it is. A sheet's rows are
  numbered as a spreadsheet numbers them.
- A rank holds a name, "overvote", or a skip: "skipped", "undervote" or, in a sheet, nothing.
- A name is matched by how it looks, to a whole name or else to one word of a name. A word needs a
  letter or a numeral, in any script, even "Ⅷ". So "-" doesn't fit "Pool - indoor", but only a
  candidate whose whole name it is.
- Whatever could be read in two ways is refused: a name that fits two candidates, a word such as
  "overvote" that also fits one, or a line such as `2001: Odyssey` that could be either a name, or a
  number and a name.
- A name that fits nobody is refused in a pasted line. A sheet lists such names, and they become
  candidates if you agree, one for each spelling that looks different. The sheet is refused if that
  would make another cell unclear, as a new "Ann Lee" does to a "Lee" that fitted only Bo Lee.
- A sheet is a CSV file in UTF-8, or pasted rows, with tabs or else as such a file has them. Its
  first row names the columns "Rank 1" up to at most "Rank 10", in any order or case, with or
  without the space, and with none missing or twice. An optional "Count" says how many ballots a row
  stands for. Other columns and empty lines are ignored.
- A row may leave off its last cells, but can't have more than the first row.
- A Count that's empty or left off is a mistake, since it may mean none or many, unless every cell
  of its row is empty. Such a row is ignored, or is one blank ballot if there's no Count column.
- A cell can be on several lines, but not if it also holds the sheet's separator, a tab or a comma.
  Two stray quote marks make such a cell of all the rows between them, so the page refuses it, and
  gives the row where it begins.
- The message after an import names every column that was ignored, as written and in order. It gives
  a nameless one by its number, unless that's all empty. If it names any, it stays until it's
  dismissed, and where there's no Count column, it says that each row was taken as one ballot.

### Saving and Undo

- The browser keeps one contest, even through a crash, and you can download it and open it
  elsewhere. The page asks before it replaces a contest that has any of your work in it.
- Undo goes back 100 changes, and a paste, an import or a press is one change. A reload clears that
  history. So does a change from another tab, so Undo and Redo never erase one.
- Undo and Redo never leave a number, name or title that nobody entered. In a dialog, their keys
  take back or restore the text that's waiting there. In any other field they do nothing.
- A file is refused if it's past a limit on size, or has a bad title, name or reason. The page says
  why.
- A contest from before there were settings opens with the default ones. The version that saved it
  may not see, or be able to read, the changes that are made from then on.
- An earlier version let in bad titles, names and reasons. If the browser holds a contest that has
  one, it's kept and counted under a warning, and can't be downloaded until it's corrected. So a
  decision with an empty reason still settles its tie.

## Limits

### Size and speed

- A contest has up to 10 candidates, a ballot has up to 10 ranks, and a stack has up to 10,000,000
  ballots.
- A browser has room for about 180,000 ballots of ten ranks that are all marked differently. Past
  that, the page says that it couldn't save, and goes on counting.
- With 100,000 such ballots, an import takes up to three seconds, and each later change about one.
  A press that settles eight ties takes about three. Pasting them as lines, or listing all of a
  large bundle's rankings, can take ten seconds or more.

### Entering ballots

- A double click on "Add as blank" adds one more blank ballot than you asked for.
- Changing the title clears the ballot paper. If you go straight from typing a title to the paper,
  your first pick is lost, so press Enter first.
- A German or French browser refuses both "1,200" and "1.200" in a field for a number of ballots.
  Type "1200".
- The page doesn't show which names it matched by one word, so "none" is a vote for "None of these".
- Names that only look alike aren't refused. "O'Neil" and "O’Neil" can both run, as can a Latin and
  a Cyrillic "Ann". A name or a reason can be made of a blank Braille cell or control characters.
- Unfinished entries aren't saved. A half-marked ballot or a half-typed reason goes when its screen
  is left, and text that's waiting to be added goes at a reload.
- If two tabs save within about 5 ms of each other, one change can be lost with no message, since a
  browser has no lock on this storage.

### Importing a sheet

- The page doesn't guess what a column means. One called "Votes" or "Rank #2" is ignored, and the
  rows are added without it. So read the message, and if need be, undo and rename the column.
- Check the totals after an import. A file that's imported twice counts twice, and a last row such
  as `Total,18,` adds 18 blank ballots. A file that's cut off in a row loses that row's later ranks.
  In a sheet of one column, blank ballots are dropped as empty lines.
- Pasted CSV rows with a tab anywhere in them are read as rows with tabs, and so can be refused for
  having no Rank column.
- A real note that has both a line break and the sheet's separator is refused, so take out one of
  them. Two stray quote marks with only one of those between them, such as two ditto marks in one
  row, are read as the ends of one cell. That can move or lose a row's marks with no message. In a
  CSV file, write a ditto mark as `""""`.

### Explaining a result

- A winner with 5,000 of 10,001 valid ballots is given "50.0%" of them.
- "Took the lead" gives only the last time that the winner did, so it can leave out an earlier lead.
  It's also said of a winner who was never behind, but was level in one round.
- A candidate can be called "Total", like the table's last row.
- Where two ribbons cross, a click on the dark one often follows the pale one. The panel names the
  bundle that was followed.
- The log of decisions isn't an audit trail. A decision can be withdrawn or undone with no trace, so
  lots can be drawn until they suit.

## What's proved

Stet proves what follows for every contest, from the claims in site/src/rules. The proofs say
nothing of a step that crashes or hangs. They don't cover how pasted text or a sheet is split into
ballots and marks, what's drawn or put into words, or that a button calls the right rule. Nor do
they cover Undo, Redo or opening another contest, which replace the whole contest and aren't called
edits below.

**Each ballot** counts for whoever is standing and marked highest before its stop, and is exhausted
only if there's nobody. Its reason is then the first that it meets. It's exactly one of valid, blank
and spoiled, and those add up to all that were entered. Changing a setting changes nothing else, and
no other edit changes a setting.

**The count** has every candidate and every valid ballot. In every round, votes plus exhausted
ballots equal the valid ballots, and the exhausted ones are rightly divided among the three reasons.
Ballots leave only the candidate who has just gone out, and never go to one who is out. Nobody goes
out once someone has a majority, or while someone with fewer votes stays in. The count always ends,
either with a majority of the ballots in play for the winner, or at the tie that's waiting.

**A tie** for last place, with no majority, pauses the count unless there's a decision for that very
tie. Then the candidate named there goes out. Reordering a contest's candidates, ballots or
decisions changes no round's outcome. Drawing lots is one draw, with one lot for each tied
candidate, though the browser's random numbers are taken on trust.

**A decision** is recorded only for the tie that's waiting, and only with a reason that isn't blank.
No edit gives one tie two. One is dropped only if it's withdrawn, or someone in its tie is removed.
Exactly the decisions that the rule on warnings describes are picked out for a warning.

**A press** adds as many decisions as it reports, and changes nothing else. Each is against someone
who then has fewer first choices than everyone else in that tie, and its reason begins "Fewest first
choices:". Unless the press is refused, which changes nothing, it leaves the count paused only where
two or more share the fewest.

**The bundles** that arrive at a candidate add up to exactly their votes, and so do those that leave
one who goes out. Each has the right sender and number of ballots, and is listed once. Following or
narrowing a bundle keeps its ballots, once each, and no others, and each step has the right sender
and number. A bundle is never said to have skipped someone who was standing, and is given one reason
for being exhausted only if all of its ballots have it. Each choice on a ballot is rightly marked as
counted, skipped or not needed so far. A ballot is marked as stopped only at its stop, and only if
it counts for nobody.

**An edit** to one stack changes no other, and adding a stack is refused only if it has too many
ranks, names someone who isn't running, or would be too large. Adding or renaming a candidate
changes nobody else, and no ballot. Removing one keeps the number of ballots, and each keeps its
other names and overvotes in order, and gains no skip and no two skips in a row.

**A paste or an import** adds as many ballots as it reports, takes none from any stack, and changes
nothing if it's refused. An import adds no candidate but those that were agreed to. A text that's
looked up is taken for a candidate only if it looks like their whole name, or like a word of it that
has a letter or a numeral, with or without the punctuation around it.

**A file** is opened or written only if its title, names and reasons are within their limits, none is
blank, and no name is another's or the exhausted pile's. No edit of such a contest breaks that.

## What's checked as the page runs

- A saved or opened contest is refused if its ballots or decisions don't fit its candidates, if a
  ballot has more than ten ranks, or if it has two decisions for one tie.
- An index or a sum that's out of range stops with an error, and doesn't give a wrong figure. It
  isn't proved that this never happens.

## What's only tested

- Tests cover which texts show nothing, which names look alike, and what's a letter, a numeral or
  punctuation. They check that the limits are the ones above, and that a good title, name or reason
  is taken. They check that entering the candidates afresh in another order changes no outcome.
- They check which pastes and sheets are refused, that every line and row of the others is read
  rightly, that a good name is found, and which names are new. Random sheets with stray quote marks
  are refused or keep every row, and random extra columns are all named in the message.
- They check that a press isn't refused when its tie is waiting, that the count then uses each of
  its decisions, and which figures their reasons give. For that, 200 random contests are compared
  with a count by hand. So are the warnings that the page shows for 40.
- They check that a candidate is removed when asked, and that stacks that become alike are added
  together. No ballot then gets past its stop, for every way of marking six ranks among two people.
- They check that a bundle's note names everyone it skipped, and which marks are shown as passed
  over.
- They cover saving, Undo, two tabs, asking before a contest is replaced, and reading back a file
  that this version or an earlier one wrote. A crash was tried by hand, and the tests only check
  where the contest is saved.
- Random sessions in Chromium use the keys for Undo and Redo in fields, on buttons and in a dialog,
  and check that they leave only what was entered. The page relies on the browser to say which field
  its own Undo is about to change.
- Everything that's drawn or put into words is only tested, as is what each control does. Page tests
  run the example above, and compare the page's figures with answers that were worked out
  separately. Twenty random contests, eight of them with every kind of mark, are taken through their
  ties and compared with a count done paper by paper.
- The largest tests have 10 candidates and a few thousand different rankings, and a sheet of 100,000
  rows. 100,000 different ballots were tried by hand.

## The code

| In site/src | What it has |
|-|-|
| rules/ | Marks, the count, its bundles, the contest, its files and sheets, with their claims |
| drawing/ | The geometry of the two drawings |
| story/ | The sentences that explain a count, a tie or an import |
| store.stet, focus.stet | What's saved, and what's being looked at |
| views/ | The screens, each part with its styles and its page tests |
| steps.tests, rules/samples.tests | The steps and the sample contests that tests share |
| by_hand.tests | The count by hand that tests compare with, which shares no code with rules/ |

The page uses Stet's look, data tables, sortable list, undo, file button, dialogs, toasts, tabs,
menus, tooltips, shortcuts and icons. It leaves three parts that might have fitted:

- **extra/zoomable,** since the chart stretches to fit and its labels are buttons at a readable size.
- **combobox's MultiSelect,** since ten names are quicker to mark on a ballot paper than to type.
- **extra/panes,** since the panel beside the chart has to move below it on a phone.
