import widgets/dialog
import widgets/shortcuts
import ../commands
import ./ranking { RankingKey }

pub view Help() {
  <dialog.Dialog aria-label="Help" on.close={commands.close_help()}>
    <div class="stack">
      // With the focus on Close, a short window would open at the foot of this.
      <h2 tabindex="-1" autofocus>"How the count works"</h2>
      <ol>
        <li>
          "Each ballot counts for its highest choice who is still standing. Blank ballots are set aside, "
          "and so are spoiled ones, which have marks but can't reach any candidate."
        </li>
        <li>
          "An overvote, or two skipped ranks in a row, can stop a ballot, so that nothing after it counts. "
          "That's set under “Enter ballots”. A repeated name is passed over."
        </li>
        <li>"A candidate with more than half of the ballots still in play wins."</li>
        <li>
          "Otherwise the last candidate is eliminated, and their ballots move on in bundles, skipping "
          "anyone who is already out. A ballot is exhausted if it comes to its stop, or has no choice left."
        </li>
        <li>"A tie for last place pauses the count until someone records a decision."</li>
      </ol>
      <h2>"The marks on a ballot"</h2>
      <RankingKey/>
      <h2>"Keys"</h2>
      <shortcuts.Sheet commands={commands.all}/>
      <button on.click={commands.close_help()}>"Close"</button>
    </div>
  </dialog.Dialog>
}
