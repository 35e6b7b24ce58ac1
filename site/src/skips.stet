// Proofs that a skip's colors count for nothing, and that the rules for skips touch no other batch.
import ./follow_up
import ./harvest_report
import ./independence
import ./notebook { FollowUp, Notebook, Trial, count_skips, differ_only_in_skips, unskipped }
import ./recipe { Recipe }
import ./variety { latest_ready }

proof fn leave_the_same(a: [Trial], b: [Trial]) {
  require differ_only_in_skips(a, b)
  claim identical(unskipped(a), unskipped(b)) and count_skips(a) == count_skips(b)
  claim every recipe: Recipe {
    a.count(trial => trial.recipe == recipe) == b.count(trial => trial.recipe == recipe)
  }

  if a.size > 0 { leave_the_same(a[1..], b[1..]) }
}

pub proof fn colors_leave_the_report_alone(a: Notebook, b: Notebook) {
  require differ_only_in_skips(a.trials, b.trials)
  claim if harvest_report.of(a) returns for_a and harvest_report.of(b) returns for_b {
    for_a == for_b
  }

  leave_the_same(a.trials, b.trials)
  (end_a, end_b) = (latest_ready(a.trials), latest_ready(b.trials))
  leave_the_same(a.trials[..end_a], b.trials[..end_a])
  leave_the_same(a.trials[..end_b], b.trials[..end_b])
  prove end_a == end_b
  prove a.recipes_left() == b.recipes_left()
}

pub proof fn colors_leave_a_follow_up_alone(a: Notebook, b: Notebook, id: FollowUp) {
  require differ_only_in_skips(a.guesses_for(id), b.guesses_for(id))
  claim follow_up.result_of(a, id) == follow_up.result_of(b, id)

  follow_up.counts_the_same_places(a, b, id)

  leave_the_same(follow_up.counted(a, id), follow_up.counted(b, id))
}

// With no skips, no batch is left out as one, and nothing is withheld or said on account of skips.
pub proof fn none_leaves_the_report_whole(book: Notebook) {
  require every trial in book.trials { not trial.is_skipped() }
  claim unskipped(book.trials) == book.trials
  claim if harvest_report.of(book) returns report {
    report.conclusion is not :too_many_skipped(_) and report.skips_left_out == 0
  }

  // Eight recipes take eight batches, which is more than a report needs.
  independence.count_by_recipe(book.trials, _ => true)
  if book.recipes_left() == 0 {
    prove every recipe: Recipe { book.times_played(recipe) >= 1 }
    prove book.trials.size >= 8
  }

  prove unskipped(book.trials).size == book.trials.size
}

pub proof fn none_leaves_a_follow_up_whole(book: Notebook, id: FollowUp) {
  require every saved in book.follow_ups { not saved.trial.is_skipped() }
  claim unskipped(follow_up.counted(book, id)) == follow_up.counted(book, id)
  claim if follow_up.result_of(book, id) is some(found) {
    found.skips == 0 and found.outcome != :too_many_skipped
  }
}
