// The game's state, and the steps that move it on.
import storage
import ./batch
import ./luck { Luck }
import ./mix { Mix }
import ./notebook { Notebook, Trial }
import ./pose
import ./rake

pub type Phase = welcome | looking | mixing | revealed

pub var phase = Phase.welcome

// Until the first batch is dealt, this is only a sample for the first screen.
pub var dealt = batch.deal(:java, 5)

pub var guess = mix.middle

// How many milliseconds of the look have passed, and of the sorting that follows a guess.
pub var look_time = 0
pub var sort_time = 0

live saved = storage.slot("average-bean", Notebook {})
pub live book = @saved.value

pub fn rake_next_batch() {
  if @phase is :looking | :mixing { return }
  @dealt = batch.deal(@book.next_recipe(Luck.draw()), Luck.draw())
  @guess = mix.middle
  @look_time = 0
  @sort_time = 0
  @phase = :looking
}

pub fn adjust(to: Mix) {
  if @phase == :mixing { @guess = to }
}

pub fn lock_in() {
  if @phase != :mixing { return }
  trial = Trial(@dealt, @guess)
  @saved.change(it => it.trials.push(trial))
  @phase = :revealed
}

task time_look {
  run while @phase == :looking

  var last_frame = await Window.next_frame()
  while @look_time < rake.whole_look {
    now = await Window.next_frame()
    @look_time += milliseconds_between(last_frame, now)
    last_frame = now
  }

  @phase = :mixing
}

task sort_beans {
  run while @phase == :revealed

  var last_frame = await Window.next_frame()
  while @sort_time < pose.sorting_time {
    now = await Window.next_frame()
    @sort_time = min(@sort_time + milliseconds_between(last_frame, now), pose.sorting_time)
    last_frame = now
  }
}

// A hidden tab gets no frames. A long gap counts as a short one, so the look waits for the player.
fn milliseconds_between(earlier: F64, later: F64) -> Int {
  (later.round() - earlier.round()).to_int_clamped(0, 250)
}
