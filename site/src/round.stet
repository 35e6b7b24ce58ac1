// One batch's way from the look to the answer. Only these methods can move it on, so what they
// claim holds for every button, key and timer.
import ./batch { FullBatch }
import ./mix { Mix }
import ./notebook { FollowUp, Trial }

pub type Phase = welcome | looking | mixing | revealed

// `dealt_for` is none for a harvest's batch.
pub type Round {
  pub readonly phase: Phase,
  pub readonly dealt: FullBatch,
  pub readonly dealt_for: FollowUp?,
  pub readonly guess: Mix,
}
  // The player's bean starts afresh with every look.
  claim if @phase == :looking { @guess == mix.middle }
  // Mixing can only follow a look, so a guess that's locked in can't be opened again.
  claim every method {
    if @phase == :mixing { old @phase is :looking | :mixing }
  }
  // A batch is only looked at when it's dealt, and never goes back from mixing for a second look.
  claim every method except [begin] {
    identical(@dealt, old @dealt) and if @phase == :looking { old @phase == :looking }
  }
  // A batch stays with the harvest or the follow-up that it was dealt for.
  claim every method except [begin] { @dealt_for == old @dealt_for }
  // The answer is only shown by locking in, and then the guess stays as it was.
  claim every method except [lock_in] {
    if @phase == :revealed { identical(self, old self) }
  }

// Until the first batch is dealt, this is only a sample for the first screen.
pub fn Round.new() -> Round {
  claim result.phase == :welcome

  Round { phase: :welcome, dealt: batch.deal(:java, 5), dealt_for: none, guess: mix.middle }
}

pub fn Round.is_mid_batch(self) -> Bool { @phase is :looking | :mixing }

pub fn Round.begin(edit self, take dealt: FullBatch, dealt_for: FollowUp?) {
  claim if old @phase is :looking | :mixing {
    identical(self, old self)
  } else {
    @phase == :looking and identical(@dealt, old dealt) and @dealt_for == dealt_for
  }

  if @is_mid_batch() { return }
  self = Round { phase: :looking, dealt, dealt_for, guess: mix.middle }
}

pub fn Round.end_look(edit self) {
  claim @phase == if old @phase == :looking { :mixing } else { old @phase }
  claim @guess == old @guess

  if @phase == :looking { @phase = :mixing }
}

pub fn Round.adjust(edit self, to: Mix) {
  claim @phase == old @phase and @guess == if @phase == :mixing { to } else { old @guess }

  if @phase == :mixing { @guess = to }
}

// A trial on its way to the notebook. The compiler refuses code that copies one, or loses it.
pub unique type Unsaved { trial: Trial, dealt_for: FollowUp? } must finish

pub fn Unsaved.into_parts(take self) -> (Trial, FollowUp?) {
  claim result == (old @trial, old @dealt_for)

  Unsaved { trial, dealt_for } = take self
  (trial, dealt_for)
}

// Returns the trial to save, which it does just once for a look.
pub fn Round.lock_in(edit self) -> Unsaved? {
  claim (result is not none) == (old @phase == :mixing)
  claim if result is some(unsaved) {
    @phase == :revealed
      and @guess == old @guess
      and unsaved.trial == Trial(@dealt, @guess)
      and unsaved.dealt_for == @dealt_for
  } else {
    identical(self, old self)
  }

  if @phase != :mixing { return none }
  @phase = :revealed
  Unsaved { trial: Trial(@dealt, @guess), dealt_for: @dealt_for }
}

pub fn Round.leave(edit self) { @phase = :welcome }
