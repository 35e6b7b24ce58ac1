// The words beside the patio before a batch is dealt, and while it's being looked at.
import ./game
import ./notebook { harvest_size }
import ./scatter { bean_count }

pub view Welcome() {
  // This comes first, so that a small phone shows it without scrolling.
  if game.is_book_unreadable {
    <p id="unreadable" class="alert warning">
      "Your saved batches couldn't be read, so the game is starting afresh."
    </p>
  }
  <h2>"What color is the average bean?"</h2>
  <p class="lead">"Your eye can sum up a crowd at a glance. But does it play favorites?"</p>
  <button
    class="primary go"
    autofocus
    aria-describedby={if game.is_book_unreadable { "unreadable" } else { none }}
    on.click={game.rake_next_batch()}
  >
    if game.book.trials.is_empty() { "Rake the first batch" } else { "Rake the next batch" }
  </button>
  <ol>
    <li><b>"Glimpse. "</b>"A rake turns up {bean_count} drying beans for a few seconds."</li>
    <li><b>"Mix. "</b>"Color one bean to match their average, which may be nowhere among them."</li>
    <li>
      <b>"Learn. "</b>
      "After {harvest_size} batches, see whether large, dark, central or clustered beans sway you."
    </li>
  </ol>
}

pub view Looking() {
  <h2>"Take in all of them"</h2>
  <p class="lead">"Every bean counts once, whatever its size and wherever it lies."</p>
}
