import ./eyes { add_all, skipped_follow_up, skipping, steady_follow_up }
import ./mix

const first_of_size = FollowUp { kind: :large, number: 0, restarts: 0 }

fn shares(book: Notebook, kind: Trait) -> List<Int?> {
  results(book, kind).map(found => found.outcome.excess().map(excess => 50 + excess.likely))
}

test "each follow-up has every recipe once, however the kinds are interleaved" (
  steps: List<(Trait?, u8)>,
  sample: Trial,
) {
  var book = Notebook()
  for (kind, draw) in steps {
    id = kind.map(it => due(book, it))
    recipe = if id is some(it) { next_recipe(book, it, draw) } else { book.next_recipe(draw) }
    book.add(Trial { ..sample, recipe }, dealt_for: id)
  }

  expect book.trials.size == steps.count(step => step.0 is none)
  for kind in Trait.all {
    count = steps.count(step => step.0 == kind)
    expect results(book, kind).size == count / 8
    expect due(book, kind).number == count / 8 and counted(book, due(book, kind)).size == count % 8
  }
}

test "luck picks a follow-up's next recipe from all that it lacks" {
  var book = Notebook()
  add_all(edit book, :large, skipped_follow_up()[..3])
  expect List.filled_by(5, draw => next_recipe(book, first_of_size, draw)) == Recipe.all[3..]
}

test "results are listed in order, each from its own batches" {
  var book = Notebook()
  add_all(edit book, :large, steady_follow_up(:large, 3.0)[..7])
  add_all(edit book, :central, steady_follow_up(:central, 0.25))
  expect shares(book, :large) == []
  add_all(
    edit book,
    :large,
    steady_follow_up(:large, 3.0)[7..] + steady_follow_up(:large, 1.0) + skipped_follow_up(),
  )
  expect shares(book, :large) == [75, 50, none] and shares(book, :central) == [20]
  expect shares(book, :dark) == [] and book.trials == []
}

test "a recipe that two tabs both played counts once, and the missing one is still due" {
  trials = steady_follow_up(:large, 3.0).reversed()
  var book = Notebook()
  add_all(edit book, :large, trials[..7] + [Trial { ..trials[6], guess: mix.middle }])
  expect book.follow_ups.size == 8 and shares(book, :large) == []
  expect next_recipe(book, due(book, :large), each(0..8)) == trials[7].recipe

  add_all(edit book, :large, trials[7..])
  book.add(Trial { ..trials[7], guess: mix.middle }, dealt_for: first_of_size)
  expect counted(book, first_of_size) == trials and shares(book, :large) == [75]
  expect counted(book, due(book, :large)) == []
}

test "a guess that was dealt before Start over joins no later follow-up" {
  var book = Notebook(restarts: 1)
  book.add(skipped_follow_up()[0], dealt_for: first_of_size)
  expect counted(book, due(book, :large)) == []
  add_all(edit book, :large, steady_follow_up(:large, 3.0))
  expect shares(book, :large) == [75] and book.follow_ups.size == 9
}

test "if two tabs play the same batch, it's a skip only if the first guess was" {
  trials = steady_follow_up(:large, 3.0)
  var book = Notebook()
  add_all(
    edit book,
    :large,
    skipping(trials[..7], [0]) + skipping(trials[..4], [1, 2, 3]) + trials[7..],
  )
  expect results(book, :large).map(found => found.skips) == [1] and shares(book, :large) == [75]
}
