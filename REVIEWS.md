# Reviews

## 2027-01-09, of 87c82f4

I used the built page in Chromium, with real key presses, clicks and clipboard. I tried:

- 120 random contests of 2 to 10 candidates, with every kind of mark and setting, against a count
  written separately. Every table of rounds and winner agreed, as did 29 ties that were settled by
  first choices and 69 followed bundles.
- Odd sheets, names and numbers, and files that were cut short, doubled or edited by hand.
- Double clicks, correcting earlier entries, replacing a contest and getting it back, two tabs, a
  full storage, and killing the browser.
- 100,000 different ballots, with 104 changes in a row. The slowest step was showing all of a
  bundle's 16,813 rankings, at 12 seconds.

### Bugs

I found three, all in entering ballots, and none in the count.

**1. Pasted rows are lost without warning between two quote marks, and the winner can change.**
With Ann and Bo running, paste this under "Import a sheet". It has tabs between its cells, and a
ditto mark for "the same ward".

```
Ward	Count	Rank 1
North	10	Ann
"	8	Bo
"	3	Bo
```

- Right: 21 ballots, and Bo wins by 11 to 10, as he does with "North" in place of each ditto.
  README.md says that other columns are ignored. A refusal would do too, as for a single ditto.
- Seen: "Added 13 ballots.", and "Ann won on first choices alone", by 10 to 3. The row of 8 is gone.
- Every row between the two marks goes. So it does with a Note column that has `"torn` in one row
  and `fold 2"` in a later one.

**2. A "-" in a rank is counted as a vote for a candidate who has a dash in their name.** With
Library, Park and "Pool - indoor" running, import this file.

```
Count,Rank 1,Rank 2
10,Library,-
8,Pool,-
5,Park,-
```

- Right: a dash is neither a name nor a word of one, so it fits nobody, and the page should ask
  about it, as it does if that candidate is called "Pool". With those cells empty, Library wins by
  10 to 8.
- Seen: no question, and "Pool - indoor started second and won", by 13 to 10, with five transfers
  that no voter marked. The pasted line `5: Park > -` is read the same way.

**3. A double click on "Add as blank" adds a ballot that nobody entered.** Type 46 under "Ballots
marked this way", and double-click that button. This one is minor, since no winner changes.

- Right: 46 blank ballots, as a double click on "Add ballots" adds 46.
- Seen: "47 blank set aside", and the receipt says only "Added 1 ballot: blank".

### For the owner to decide

README.md allows each of these, but they could hurt a user. I saw them all.

- **A decision by first choices outlives its figures.** Settle the ticket's case 1. Then correct the
  ballots to `8: Ann`, `3: Bo`, `5: Cy > Bo` and `2: Di > Bo`. Cy still goes out for "Fewest first
  choices: 3, against 5", though it's now Bo who has 3 and Cy 5. Bo wins, and nothing is flagged.
- **A column with a slightly wrong name is ignored in silence.** Under `Votes,Rank 1`, the rows
  `10,Ann`, `2,Bo` and `3,Bo` are three ballots, and Bo wins. A last column called "Rank #2" loses
  every second choice. The page could list the columns that it ignored.
- **Matches by one word aren't shown.** A cell that says "none" is a vote for "None of these".
- **Sheets can add too much or too little, with no question.** The same file imported twice counts
  twice. A last row `Total,18,` adds 18 blank ballots. A file that's cut off after a first choice
  loses that row's later ranks. In a sheet of one column, blank ballots are dropped as empty lines.
- **One press doesn't always reach a winner,** as README.md's open question says. Two candidates with
  no votes are enough to stop it in round 1.
- **Lots can be drawn until they suit.** Undo and "Draw lots" gave another winner, with no trace.
- **Two tabs that save at the same instant lose a change in silence.** Ten such pairs kept 10 ballots
  of 20. It took a script to press them that closely.
- **Lookalikes get in.** "O'Neil" and "O’Neil" are two candidates, as are a Latin and a Cyrillic
  "Ann". A blank Braille cell is taken as a decision's reason.

Two smaller things: changing the title clears a half-marked ballot, and a winner who was never
behind, but was level in one round, is said to have started first and then "took the lead".

## 2027-01-09, of d6859ff

The code is the same as in the review above, so I looked where that one didn't, and didn't try its
bugs again. I used the built page in Chromium on Linux. I tried:

- 150 random contests, opened from files, against bundles worked out separately. All agreed: 970
  centered candidates, the bundles and skip notes of 572 rounds, and 276 steps of following a bundle
  and narrowing it, up to four deep.
- The explanation for 13 ways of gaining and losing the lead, and clicks along the ribbons.
- Undo's key in each kind of field, clicking straight out of an edited field, correcting a sorted
  table, and reordering a ballot by keys.
- Numbers in English, German and French browsers, odd titles as file names, the row numbers in a
  sheet's refusals, and a browser that blocks storage.
- "Paste ballots" with 100,000 lines of ten ranks, which took 11 seconds in all.

### Bugs

I found two, both on "Enter ballots", and none in the count or its bundles.

**1. Ctrl+Z can change a stack to a number that nobody entered, and so change the winner.** With Ann
and Bo running, paste `10: Ann` and `20: Bo`. Then:

1. Under "Ballots entered", select Ann's 10, press Backspace, type 12 and press Enter.
2. On the ballot paper, pick Ann, click in "Ballots marked this way", and press Enter. Ann has 13.
3. Press Ctrl+Z, which Help gives as Undo, and click "See the count".

- Right: Ann has 12, as the last change is undone. Leaving her with 13 would do too, since the key
  was pressed in a field. Either way, Bo wins.
- Seen: the focus jumps to Ann's row, which now says 1310. The click saves that, with no message:
  "1,330 valid ballots", and "Ann won on first choices alone". It's still so after a reload.
- It can also take back the wrong change. From the same paste, type 30 over Ann's 10 and press Enter,
  and then do steps 2 and 3 with Bo. Ann should lead by 30 to 20 or 21. Instead her correction is
  lost, Bo's new ballot stays, and Bo wins by 21 to 10.
- With the focus outside a field, Ctrl+Z undid the right change.

**2. The first pick after typing a title is lost, so the second choice is entered as the first.** In
an empty contest, add Ann and Bo. Type "Mayor" under "Contest", without pressing Enter. On the ballot
paper, which has no marks yet, click Ann, then Bo, and then "Add ballots".

- Right: "Added 1 ballot: Ann > Bo", as it is if Enter is pressed after the title, or if the field
  that was edited is a candidate's name.
- Seen: "Added 1 ballot: Bo". The click on Ann does nothing, even after a pause of two seconds. This
  one is minor, since the paper shows that her box is empty.

### For the owner to decide

- **"Took the lead" can leave out an earlier lead.** Paste `10: Ann`, `9: Bo`, `6: Cy > Bo`,
  `4: Di > Ann` and `2: Ed > Bo`. The text to copy says "Bo took the lead in round 4", but he first
  took it in round 2, by 11 to 10, and lost it in round 3. Only a winner who started alone in first
  place is said to have fallen behind.
- **A click on a dark ribbon often follows the pale one that it crosses.** In the first example, I
  clicked at nine points down the middle of "640 ballots from Erik Lind to Victor Hale". Five
  followed Imani Okafor's or Sofia Reyes's first choices. The panel does name what was followed.
- **A German or French browser refuses "1,200" as a stack's number,** though that's how the page
  writes it. It refuses "1.200" too.
