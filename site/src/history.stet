// The batches that have been played: this harvest's or follow-up's in the masthead, and the latest
// in the report.
import widgets/dialog
import ./follow_up
import ./game
import ./notebook { FollowUp, Trial, harvest_size }

// The report's own button deals a harvest's batch, so the harvest is what shows above it.
pub view Progress() {
  if game.dealt_for is some(id) and not game.is_report_open {
    <FollowUpProgress id={id}/>
  } else {
    <HarvestProgress/>
  }
}

view HarvestProgress() {
  // A batch stays the current one for as long as its answer is showing.
  live played = game.book.trials.size
  live is_answered = game.phase == :revealed and game.dealt_for is none
  live current = if @is_answered { max(@played - 1, 0) } else { @played }
  live first = @current - @current % harvest_size

  <Pips
    title={if @first > 0 { "Harvest {@first / harvest_size + 1} · " } else { "" }}
    trials={game.book.trials[@first..]}
    current={@current - @first}
  />
}

view FollowUpProgress(id: FollowUp) {
  live trials = follow_up.counted(game.book, id)

  <Pips
    title="{id.kind.heading} follow-up · "
    trials={@trials}
    current={@trials.find_where(trial => trial.recipe == game.dealt.recipe) else @trials.size}
  />
}

view Pips(title: Str, trials: [Trial], current: Int) {
  <div class="progress">
    <span class="count">"{title}Batch {current + 1} of {harvest_size}"</span>
    <span class="pips" aria-hidden="true">
      for number in 0..harvest_size {
        if trials.get(number) is some(trial) {
          <span class="pip filled" style.background-color="{trial.average.color()}"></span>
        } else {
          <span class="pip" class.current={number == current}></span>
        }
      }
    </span>
  </div>
}

const most_listed = 3 * harvest_size

pub view History() {
  live trials = game.book.trials

  <section class="history">
    <header>
      <h3>"Your batches"</h3>
      if game.book.misses() is some(misses) {
        <p id="totals">
          "{@trials.size} played, {misses.mean.to_fixed(1)} points off on average, "
          "{misses.least.to_fixed(1)} at best"
        </p>
      }
      <button class="ghost small" on.click={await ask_to_start_over()}>"Start over"</button>
    </header>
    <ol>
      for number in max(@trials.size - most_listed, 0)..@trials.size {
        if @trials.get(number) is some(trial) { <Entry number={number + 1} trial={trial}/> }
      }
    </ol>
    <p>
      "Each bean is the true average on the left, and your mix on the right. "
      if @trials.size > most_listed { "These are your latest {most_listed}." }
    </p>
  </section>
}

view Entry(number: Int, trial: Trial) {
  <li>
    <svg viewBox="-10 -12 20 24" role="img" aria-label="Batch {number}">
      <path
        class="truth"
        d="M0 -12 A9.4 12 0 0 0 0 12 C-3 4 3 -4 0 -12"
        fill="{trial.average.color()}"
      />
      <path
        class="yours"
        d="M0 -12 A9.4 12 0 0 1 0 12 C-3 4 3 -4 0 -12"
        fill="{trial.guess.shade().color()}"
      />
      <path class="crease" d="M0 11 C-2.6 4 2.6 -4 0 -11"/>
    </svg>
    {trial.miss().to_fixed(1)}
  </li>
}

fn ask_to_start_over() {
  is_sure = await dialog.confirm(
    "Forget every batch?",
    detail: "What's been learned about your eye will be lost.",
    accept: "Forget them",
    is_destructive: true,
  )

  if is_sure { game.start_over() }
}
