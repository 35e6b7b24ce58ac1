// What the harvests' batches say about which beans pulled the player's eye.
//
// If a trait's half of the beans gets 70% of the weight in place of 50%, what the eye sees moves
// off the average by 20% of the gap between the halves. So the mixes are fitted to the four gaps,
// all at once, which keeps one trait from being blamed for another's pull.
import ./faults { Faults }
import ./finding { Finding, is_rounded }
import ./notebook { Notebook, Trial, count_skips, has_every_recipe, unskipped }
import ./traits { Trait }
import ./variety { fewest_unskipped, is_ready, is_varied, is_varied_in_fit, mixes_have_followed }
import ./weighing

// `weighed` has a finding for each Trait. `withheld` is for batches that could have been judged,
// but for their mixes.
pub type Conclusion =
  | weighed(List<Finding>)
  | withheld(Faults)
  | too_many_skipped(skips: Size)
  | too_soon(recipes_left: Int)

// The counts are of the batches that the report says it doesn't rest on. It names no skips as left
// out until there are enough other batches to work it out from.
pub data HarvestReport { conclusion: Conclusion, skips_left_out: Size, batches_waiting: Size }

pub fn HarvestReport.findings(self) -> List<Finding>? {
  if @conclusion is :weighed(all) { all } else { none }
}

// A skip stands for its recipe, and is otherwise left out.
pub fn of(book: Notebook) -> HarvestReport {
  spec trials = counted(book)
  spec was_ready = any end in 0..=book.trials.size { is_ready(book.trials[..end]) }
  spec is_due = has_every_recipe(book.trials)
  claim if not is_due { result.conclusion is :too_soon(_) }
  claim (result.conclusion is :too_many_skipped(_)) == (is_due and unskipped(book.trials).size < 7)

  // Once there have been batches to judge by, no later one sends the player back to wait for some.
  claim (result.conclusion is :too_soon(_) | :too_many_skipped(_)) == not was_ready

  // Size can't be mistaken for a color, since the large beans really have differed each way, in the
  // very batches that the fit rests on.
  claim if result.findings() is not none { is_varied(trials) and is_varied_in_fit(trials) }

  // There are findings exactly when the batches have varied, and the mixes have followed them.
  claim (result.findings() is not none)
    == (was_ready and is_varied_in_fit(trials) and mixes_have_followed(trials, none))

  // Each trait gets its own estimate, in the order that the report's cards are in.
  claim if result.findings() is some(all) {
    weighing.best_fit(trials) is some(fit) and all.size == 4 and every kind: Trait {
      all[Int(kind)].kind == kind and is_rounded(all[Int(kind)], fit.pulls[Int(kind)])
    }
  }

  // Only the counted batches have a say, and any others that weren't skipped are waiting.
  claim trials.is_empty() or identical(result.conclusion, weigh(trials))
  claim result.batches_waiting
    == if trials.is_empty() { 0 } else { unskipped(book.trials).size - trials.size }

  claim result.skips_left_out
    == if unskipped(book.trials).size < 7 { 0 } else { count_skips(book.trials) }
  claim if result.conclusion is :too_many_skipped(count) { count == count_skips(book.trials) }
  claim if result.conclusion is :too_soon(count) { count == book.recipes_left() }

  skips = count_skips(book.trials)
  mixes = book.trials.size - skips
  skips_left_out = if mixes < fewest_unskipped { 0 } else { skips }
  ready = counted(book)
  if not ready.is_empty() {
    batches_waiting = mixes - ready.size
    return HarvestReport { conclusion: weigh(ready), skips_left_out, batches_waiting }
  }

  recipes_left = book.recipes_left()
  conclusion: Conclusion = if recipes_left == 0 and mixes < fewest_unskipped {
    :too_many_skipped(skips)
  } else {
    :too_soon(recipes_left)
  }

  HarvestReport { conclusion, skips_left_out, batches_waiting: 0 }
}

// The batches that the report rests on. That's all but the skips, up to the latest batch at which
// size and color had varied separately. There are none if they never have.
fn counted(book: Notebook) -> List<Trial> {
  claim result.is_empty() == every end in 0..=book.trials.size { not is_ready(book.trials[..end]) }
  claim result.is_empty() or is_varied(result)
  claim if is_ready(book.trials) { result == unskipped(book.trials) }

  unskipped(book.trials[..variety.latest_ready(book.trials)])
}

fn weigh(trials: [Trial]) -> Conclusion {
  fit = variety.fit_to_judge(trials) else return :withheld(faults.of(trials))
  :weighed(Trait.all.map(kind => finding.of(kind, fit.pull(kind))))
}

// While later batches aren't ready for a report, it stands as it did when they last were.
pub proof fn stands_as_it_did(earlier: Notebook, later: Notebook) {
  require later.trials.starts_with(earlier.trials) and is_ready(earlier.trials)
  require every end in earlier.trials.size + 1..=later.trials.size {
    not is_ready(later.trials[..end])
  }

  claim counted(later) == unskipped(earlier.trials)
  claim if of(earlier) returns before and of(later) returns after {
    after.conclusion == before.conclusion
      and after.batches_waiting == unskipped(later.trials[earlier.trials.size..]).size
  }

  prove variety.latest_ready(later.trials) == earlier.trials.size
  prove identical(counted(later), counted(earlier)) and not counted(earlier).is_empty()
}
