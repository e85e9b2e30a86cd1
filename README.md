# Where the Votes Went

A ranked ballot explorer for the staff of a results center, who have to explain how a candidate who
started second came to win. It follows bundles of votes from one eliminated candidate to the next,
and shows how the winner's total was assembled.

It's a web page with no server, written in Stet. Stet's pages are experimental, and this one has
been tried only in Chromium. Its contests are invented, and it isn't meant for a real count.

    stet run --watch    # serves it at http://127.0.0.1:8080, and needs Node 22.15 or later
    stet prove          # proves the claims
    stet test           # runs the tests
    stet release        # writes the site to site/dist

## Using it

- **Read the result.** The top of the page explains it in words that you can copy.
- **Step through the rounds,** or replay them. Each says who went out, where their ballots went and
  who was skipped.
- **Center a candidate** by picking their name, to see the bundles that arrived and left.
- **Follow a bundle** by picking its ribbon. The chart and the table then have only those ballots,
  down to where they finished or ran out of choices. Pick a ribbon there to narrow it further.
- **Decide a tie.** Record who goes out and how that was decided, or have the page draw lots.
- **Enter ballots** on a ballot paper, or paste lines such as `120: Okafor > Reyes`. The Contests
  menu has three examples and an empty contest.

The browser keeps one contest, which you can download and open elsewhere. Changes can be undone
until the page is reloaded, or another tab changes the contest. Press `?` for the keys.

## The rules

The brief gives three:

1. In every round, candidates' votes plus exhausted ballots equal the number of valid ballots.
2. A transfer skips anyone who is already eliminated.
3. A tie for last place pauses for a recorded decision, and is never settled by list order.

Where it's silent, the page decides as follows.

- A candidate wins with more than half of the ballots still in play. That ends the count, even if
  others are tied for last.
- One candidate goes out in each round. So a tie on no votes pauses too, as does a dead heat between
  the last two.
- A decision settles one exact tie: the same round, candidates and number of votes. If the ballots
  change so that the count doesn't come to that tie, the decision stays in the log, marked "No
  longer applies". It applies again if that tie comes back. It can be withdrawn or undone, so the
  log isn't an audit trail.
- A ballot that ranks nobody is blank. It's set aside, and is neither valid nor exhausted. A ballot
  that ranks someone twice is refused.
- Removing a candidate strikes them from every ballot, and drops the decisions on their ties.
- A contest has up to 10 candidates, and up to 10,000,000 ballots can be marked the same way.

## What's proved

These hold for every count that the code in site/src/rules returns.

- In every round, votes plus exhausted ballots equal the valid ballots.
- Each ballot counts for its highest choice who is still standing, and is exhausted only if it has
  none. Ballots leave only the candidate who has just gone out, and never go to one who is out.
- A winner has a majority of the ballots in play, and nobody is eliminated once someone has one.
  Nobody goes out while someone with fewer votes stays in.
- If nobody has a majority and last place is shared, the count pauses unless there's a decision for
  that very tie, and then it eliminates the candidate named there. A contest never has two
  decisions for one tie.
- The bundles that arrive at a candidate add up to exactly their votes.
- Following a bundle keeps the rankings whose ballots were in it, and no others.
- A paste that's refused changes nothing.

## What's only tested

- That the count always comes to an end, and that it's given the ballots that were entered. It's
  compared with a slow count done paper by paper, and with the same lists in another order.
- That the bundles leaving a candidate add up to their votes, and which choices are called skipped.
- Reading pasted ballots, removing candidates, saving, files and Undo. A saved or opened contest is
  checked as it's read, and refused if its ballots or decisions don't fit its candidates.
- Everything that's drawn or put into words. Page tests read back the figures, and compare them with
  answers that were worked out separately. The largest contest tried has 10 candidates and a few
  thousand different rankings.

## The code

| In site/src | What it has |
|-|-|
| rules/ | The count, its bundles and the contest, with their claims |
| drawing/ | The geometry of the two drawings |
| story/ | The sentences |
| store.stet, focus.stet | What's saved, and what's being looked at |
| views/ | The screens, each part with its styles and its page tests |

The page uses Stet's look, data tables, sortable list, undo, file button, dialogs, toasts, tabs,
menus, tooltips, shortcuts and icons. It leaves three parts that might have fitted:

- **extra/zoomable,** since the chart stretches to fit and its labels are buttons at a readable size.
- **combobox's MultiSelect,** since ten names are quicker to mark on a ballot paper than to type.
- **extra/panes,** since the panel beside the chart has to move below it on a phone.
