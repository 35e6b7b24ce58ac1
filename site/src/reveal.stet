// What the player is told once a guess is in.
import ./color_map { ColorMap }
import ./feedback
import ./follow_up
import ./game
import ./notebook { Trial }
import ./traits { Trait }

pub view Reveal() {
  live trial = Trial(game.dealt, game.guess)
  live beaten = game.dealt.count_farther_than(game.guess.shade())

  // On a small screen, the page has been scrolled down to the sliders.
  task bring_into_view {
    await next_draw()
    Window.scroll_into_view("outcome")
    Window.scroll_into_view("patio")
  }

  <div id="outcome" class="outcome">
    <h2>
      "{feedback.grade(@trial.miss())} "
      <small><b>{@trial.miss().to_fixed(1)}</b>" points from true"</small>
    </h2>
    <p class="lead">
      "Your bean is {feedback.comparison(@trial.error())} the average. "
      "It's closer than {@beaten} of the {game.dealt.beans.size} real beans, "
      "the best of which is {game.dealt.nearest_miss().to_fixed(1)} points away."
    </p>
    if @trial.is_skipped() {
      <p class="uncounted">"This batch is skipped, so it's left out of Your eye."</p>
    }
  </div>
  <Onward/>
  <Lenses trial={@trial}/>
}

type Step = harvest | follow_up(Trait) | report | back_to_harvest

fn next_step() -> Step {
  id = game.dealt_for else {
    is_report_due = game.book.has_just_finished_harvest() and not game.has_seen_report
    return if is_report_due { :report } else { :harvest }
  }

  if follow_up.due(game.book, id.kind) == id { return :follow_up(id.kind) }

  // It's complete, unless another tab has started over.
  is_report_due = follow_up.is_complete(game.book, id) and not game.has_seen_report
  if is_report_due { :report } else { :back_to_harvest }
}

table label(step: Step) -> Str {
  :harvest or :follow_up(_) => "Rake the next batch"
  :report                   => "See what pulled your eye"
  :back_to_harvest          => "Back to the harvest"
}

fn take_step(step: Step) {
  match step {
    :harvest | :back_to_harvest => game.rake_next_batch()
    :follow_up(kind) => game.rake_follow_up(kind)
    :report => game.toggle_report()
  }
}

// The buttons wait a moment, so that a double press on the one before can't skip the answer.
view Onward() {
  var is_ready = false
  var takes_focus = false
  live step = next_step()

  task get_ready {
    await sleep(700ms)
    @is_ready = true

    // The player may have gone to another button meanwhile, and be about to press it.
    @takes_focus = Window.find("button:focus", "").is_empty()
  }

  <button
    class="primary go"
    disabled={not @is_ready}
    autofocus={@takes_focus}
    aria-describedby="outcome"
    on.click={take_step(@step)}
  >
    {label(@step)}
  </button>
  if @step is :follow_up(_) {
    <button
      class="ghost small leave"
      disabled={not @is_ready}
      on.click={take_step(:back_to_harvest)}
    >
      {label(:back_to_harvest)}
    </button>
  }
}

view Lenses(trial: Trial) {
  <div class="lenses">
    <div class="segmented" role="group" aria-label="Which beans to show">
      <button aria-pressed={game.lens is none} on.click={game.look_through(none)}>"All"</button>
      for kind in Trait.all {
        <button aria-pressed={game.lens == kind} on.click={game.look_through(kind)}>
          {kind.title}
        </button>
      }
    </div>
    <p class="story" role="status">
      if game.lens is some(kind) {
        {feedback.trait_story(trial, kind)}
      } else {
        "Pick a kind of bean to see where it lay, and whether your mix leaned its way."
      }
    </p>
    <ColorMap/>
  </div>
}
