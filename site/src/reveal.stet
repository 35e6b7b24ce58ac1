// What the player is told once a guess is in.
import ./game

pub view Reveal() {
  <h2>"{game.dealt.miss(game.guess.shade()).to_fixed(1)} points off"</h2>
  <button class="primary go" on.click={game.rake_next_batch()}>"Rake the next batch"</button>
}
