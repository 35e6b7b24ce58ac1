// The game's state, and the steps that move it on.
import storage
import ./batch
import ./follow_up
import ./luck { Luck }
import ./mix { Mix }
import ./notebook { FollowUp, Notebook }
import ./pose
import ./rake
import ./recipe { Recipe }
import ./round { Round, Unsaved }
import ./traits { Trait }

pub var round = Round()
pub live phase = @round.phase
pub live dealt = @round.dealt
pub live guess = @round.guess

// The follow-up that the batch on the patio is for, if it isn't a harvest's.
pub live dealt_for = if @phase == :welcome { none } else { @round.dealt_for }

// How many milliseconds of the look have passed, and of the sorting that follows a guess.
pub var look_time = 0
pub var sort_time = 0

// While a trait is picked, the beans go back to where they lay, and only those with it are face up.
pub var lens: Trait? = none

pub live is_shown = match @lens {
  some(kind) => traits.members(@dealt, kind)
  none => List.filled(@dealt.beans.size, true)
}

live saved = storage.slot("average-bean", before_any_save())
pub live book = @saved.value

// This has a name so that the claim in `save` can let the slot's default through.
fn before_any_save() -> Notebook { Notebook() }

// Whether something is saved that isn't a notebook. The next save replaces it.
pub live is_book_unreadable = @saved.is_unreadable

// The report takes the patio's place, so it can only be opened between batches.
pub var is_report_open = false
pub live is_mid_batch = @round.is_mid_batch()

// Whether the report has been opened since this batch was dealt.
pub var has_seen_report = false

pub fn toggle_report() {
  if @is_mid_batch { return }
  @is_report_open = not @is_report_open
  @has_seen_report = true
}

pub fn rake_next_batch() { rake_batch(@book.next_recipe(Luck.draw()), none) }

pub fn rake_follow_up(kind: Trait) {
  id = follow_up.due(@book, kind)
  rake_batch(follow_up.next_recipe(@book, id, Luck.draw()), id)
}

fn rake_batch(recipe: Recipe, id: FollowUp?) {
  claim before Round.begin(_, beans, purpose) {
    purpose == id and batch.deal(focus: id?.kind) returned beans
  }

  if @is_mid_batch { return }
  @is_report_open = false
  @has_seen_report = false
  @look_time = 0
  @sort_time = 0
  @lens = none
  @round.begin(batch.deal(recipe, Luck.draw(), focus: id?.kind), id)
}

pub fn adjust(to: Mix) { @round.adjust(to) }

pub fn lock_in() {
  if @round.lock_in() is some(unsaved) { save(unsaved) }
}

fn save(take unsaved: Unsaved) {
  claim Notebook.add called

  // A notebook can only grow, so to lose a batch, this would have to put another in its place.
  claim never uses Notebook.new except [before_any_save]

  (trial, id) = unsaved.into_parts()
  @saved.change(it => it.add(trial, dealt_for: id))
}

pub fn look_through(kind: Trait?) { @lens = kind }

pub fn start_over() {
  @saved.set(Notebook(restarts: @book.restarts + 1))
  @round.leave()
  @is_report_open = false
}

// The rake makes one slow pass over the sample, to show what it does.
task show_rake {
  run while @phase == :welcome

  @look_time = 0
  if wants_less_motion() { return }
  await sleep(600ms)
  await run_look_until(rake.first_sweep_end, slowness: 3)
}

task time_look {
  run while @phase == :looking

  // Without the rake's sweeps, the beans are simply shown and then hidden.
  if wants_less_motion() {
    @look_time = rake.first_sweep_end
    await run_look_until(rake.second_sweep)
  } else {
    await run_look_until(rake.whole_look)
  }

  @round.end_look()
}

fn run_look_until(end: Int, slowness: Int = 1) {
  var last_frame = await Window.next_frame()
  while @look_time < end {
    now = await Window.next_frame()
    step = milliseconds_between(last_frame, now).ceil_div(slowness)
    @look_time = min(@look_time + step, end)
    last_frame = now
  }
}

fn wants_less_motion() -> Bool { Window.matches_media("(prefers-reduced-motion: reduce)") }

// The sorting runs forward to the wheel, or backward at twice the speed to the patio.
task sort_beans {
  run while @phase == :revealed
  restart on @lens

  (goal, speed) = if @lens is none { (pose.sorting_time, 1) } else { (0, -2) }
  if wants_less_motion() { @sort_time = goal }
  var last_frame = await Window.next_frame()
  while @sort_time != goal {
    now = await Window.next_frame()
    step = speed * milliseconds_between(last_frame, now)
    @sort_time = (@sort_time + step).clamp(0, pose.sorting_time)
    last_frame = now
  }
}

// A hidden tab gets no frames. A long gap counts as a short one, so the look waits for the player.
fn milliseconds_between(earlier: F64, later: F64) -> Int {
  (later.round() - earlier.round()).to_int_clamped(0, 250)
}
