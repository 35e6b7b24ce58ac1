// The game's state, and the steps that move it on.
import ./batch
import ./luck { Luck }
import ./rake
import ./recipe { Recipe }

pub type Phase = welcome | looking | mixing

pub var phase = Phase.welcome

// Until the first batch is dealt, this is only a sample for the first screen.
pub var dealt = batch.deal(:bourbon, 11)

// How many milliseconds of the look have passed.
pub var look_time = 0

pub fn rake_next_batch() {
  if @phase == :looking { return }
  @dealt = batch.deal(Recipe.all[Luck.draw() % Recipe.all.size], Luck.draw())
  @look_time = 0
  @phase = :looking
}

task time_look {
  run while @phase == :looking

  var last_frame = await Window.next_frame()
  while @look_time < rake.whole_look {
    now = await Window.next_frame()
    @look_time += milliseconds_between(last_frame, now)
    last_frame = now
  }

  @phase = :mixing
}

// A hidden tab gets no frames. A long gap counts as a short one, so the look waits for the player.
fn milliseconds_between(earlier: F64, later: F64) -> Int {
  (later.round() - earlier.round()).to_int_clamped(0, 250)
}
