// The foot of a kind's card in the report: its follow-ups' results, and the button for the next.
import ./follow_up { Judged }
import ./game
import ./notebook { harvest_size }
import ./summary
import ./traits { Trait }

pub view FollowUps(kind: Trait, results: [Judged]) {
  live played = follow_up.counted(game.book, follow_up.due(game.book, kind)).size

  <section class="follow-ups">
    <h4>"Follow-ups"</h4>
    if not results.is_empty() {
      <ol>
        for i, found in results key i {
          <li
            class.pull={found.outcome is :clear_pull(_)}
            class.no-pull={found.outcome is :no_pull(_)}
          >
            <b>{summary.outcome_label(found.outcome)}</b>
            <span>{summary.outcome_detail(kind, found)}</span>
          </li>
        }
      </ol>
    }
    <div class="offer">
      if @played > 0 {
        "You're at batch {@played + 1} of {harvest_size}."
      } else if results.is_empty() {
        "Play {harvest_size} batches made to test this alone."
      }
    </div>
    <button on.click={game.rake_follow_up(kind)}>
      if @played > 0 {
        "Continue {kind.heading} follow-up"
      } else if results.is_empty() {
        "Follow up {kind.heading}"
      } else {
        "Follow up {kind.heading} again"
      }
    </button>
  </section>
}
