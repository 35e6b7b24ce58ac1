// What the batches so far say about the player's eye.
import ./balance { Balance }
import ./excess { Excess }
import ./finding { Finding }
import ./follow_up
import ./follow_up_card { FollowUps }
import ./game
import ./harvest_report
import ./history { History }
import ./summary
import ./traits { Trait }

live report = harvest_report.of(game.book)
live findings = @report.findings()
live results = Trait.all.map(kind => follow_up.results(game.book, kind))
live outcomes = @results.map(of_kind => of_kind.map(judged => judged.outcome))

pub view Report() {
  <main class="report">
    <header>
      <div>
        <h2 tabindex="-1" autofocus>{summary.headline(@report.conclusion, @outcomes)}</h2>
        <p class="lead">{summary.lead(@report.conclusion)}</p>
        if @report.skips_left_out > 0 {
          <p class="uncounted">{summary.note_on_skips(@report.skips_left_out)}</p>
        }
        if @report.batches_waiting > 0 {
          <p class="uncounted">{summary.note_on_waiting(@report.batches_waiting)}</p>
        }
      </div>
      <button class="primary go" on.click={game.rake_next_batch()}>"Rake another batch"</button>
    </header>
    <div class="cards">
      for kind in Trait.all { <Card kind={kind} finding={@findings?.get(Int(kind))}/> }
    </div>
    if not game.book.trials.is_empty() { <History/> }
    <Method/>
  </main>
}

view Method() {
  <details>
    <summary>"How this is worked out"</summary>
    <p>
      "The true average counts each bean once. It and your error are both measured in Oklab, a color "
      "space where equal steps look equal. From black to white is 100 points."
    </p>
    <p>
      "In each batch the large beans differ in color from the small ones, and so do the central and "
      "the clustered ones. Over eight batches, each kind leans every way equally, and independently "
      "of the others. If your errors follow one kind wherever it leans, that kind is pulling you."
    </p>
    <p>
      "A steady habit, such as always mixing too dark, stopping short or overshooting, is set aside "
      "and isn't blamed on any bean. But if you stop well short, the sliders' steps can move a share "
      "by several points. "
      "The ranges are 99% intervals, and a pull is called clear only when its range leaves out 50%. "
      "The range for darkness is wider, since a little weight on the very darkest beans moves a mix "
      "as far as more on all the dark ones. "
      "A hint may well be chance. This is a game, and not an eye test."
    </p>
    <p>
      "After your first harvest, you can follow up any one kind. That's eight batches in which its two "
      "halves differ far more in color than usual, and lean each way equally often, so even a mild "
      "pull usually shows. Their order and averages are drawn afresh. You can leave between batches, "
      "and continue later."
    </p>
    <p>
      "A follow-up is judged on its own batches, once all eight are played, and never changes the "
      "harvests' figures. It finds a clear pull when its 99% range leaves out 50%. “No pull found” "
      "means that the range holds 50%, but neither 25% nor 75%, so a small pull may remain. “Can't "
      "tell” means that it holds 50% and one of those too, so one half may still count three times "
      "over. There's no result if your mixes didn't follow the batches, or went to the ends of the "
      "sliders."
    </p>
    <p>
      "The headline heeds each kind's latest follow-up, passing over any that can't tell or has no "
      "result. A clear pull there is named, whatever the harvests say. Finding none drops a hint, but "
      "not a clear pull from the harvests."
    </p>
    <p>
      "If you miss a look, lock in the bean as it started, and that batch is skipped. It keeps its "
      "points and its place among the eight, but has no effect on any share or range. The report "
      "needs seven batches that weren't skipped. A follow-up can do without one or two, and with "
      "more skips it has no result."
    </p>
    <p>
      "Size and color have to vary separately, so the large beans must have been darker, paler, greener "
      "and browner, each in a quarter of the batches that weren't skipped. While the batches fail that "
      "test, the report stands as it did when they last passed, and says how many later ones aren't "
      "counted yet. If they've never passed, it's too soon to blame any bean."
    </p>
  </details>
}

view Card(kind: Trait, finding: Finding?) {
  <article id="card-{kind.name}" class="verdict-{finding?.verdict().name else "waiting"}">
    <header>
      <h3>{kind.heading}</h3>
      if finding is some(known) {
        <span class="verdict">{summary.label(known.verdict())}</span>
      }
    </header>
    <Balance kind={kind} pull={finding?.tip() else 0}/>
    <div class="gauge" aria-hidden="true">
      if finding is some(known) { <Range excess={known.excess()}/> }
    </div>
    <div class="ends" aria-hidden="true">
      <span>{summary.capitalized(kind.opposite)}</span>
      <span>"Fair"</span>
      <span>{kind.title}</span>
    </div>
    <p>
      if finding is some(known) { {summary.detail(known)} } else { "Not weighed yet." }
    </p>
    if follow_up.is_offered(game.book) { <FollowUps kind={kind} results={@results[Int(kind)]}/> }
  </article>
}

view Range(excess: Excess) {
  <span
    class="range"
    style.left="{summary.share(excess.low)}%"
    style.right="{100 - summary.share(excess.high)}%"
  ></span>
  <span class="estimate" style.left="{summary.share(excess.likely)}%"></span>
}
