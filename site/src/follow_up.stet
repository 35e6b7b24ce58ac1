// Where each kind's follow-ups stand, worked out from the guesses in the notebook.
import ./harvest_report
import ./notebook {
  FollowUp, Notebook, Trial, count_skips, differ_only_in_skips, harvest_size, has_every_recipe,
}
import ./outcome { Outcome }
import ./recipe { Recipe }
import ./traits { Trait }

pub fn is_offered(book: Notebook) -> Bool { book.trials.size >= harvest_size }

// The batches that count, in the order that they were played. If two tabs have played the same
// recipe, that's only the first, so nothing that's saved later can change a result.
pub fn counted(book: Notebook, id: FollowUp) -> List<Trial> {
  claim every trial in result {
    any saved in book.follow_ups { saved.follow_up == id and saved.trial == trial }
  }

  first_of_each(book.guesses_for(id))
}

fn first_of_each(trials: [Trial]) -> List<Trial> {
  first_places(trials).sorted().map(at => trials[at])
}

fn first_places(trials: [Trial]) -> List<Int> {
  claim every at in result { 0 <= at < trials.size }

  places_by_recipe(trials).filter_map(place => place)
}

fn places_by_recipe(trials: [Trial]) -> List<Int?> {
  Recipe.all.map(recipe => trials.find_where(trial => trial.recipe == recipe))
}

pub fn is_complete(book: Notebook, id: FollowUp) -> Bool {
  claim result == has_every_recipe(book.guesses_for(id))

  trials = book.guesses_for(id)
  Recipe.all.all(recipe => trials.any(trial => trial.recipe == recipe))
}

// Picks one of the recipes that the follow-up still lacks, by the luck of `draw`.
pub fn next_recipe(book: Notebook, id: FollowUp, draw: Size) -> Recipe {
  require not is_complete(book, id)
  claim every trial in book.guesses_for(id) { trial.recipe != result }

  trials = book.guesses_for(id)
  lacking = Recipe.all.filter(recipe => not trials.any(trial => trial.recipe == recipe))
  lacking[draw % lacking.size]
}

// The follow-ups of this kind that have been begun since the last Start over, oldest first.
fn begun(book: Notebook, kind: Trait) -> List<FollowUp> {
  claim every id in result { id.kind == kind and id.restarts == book.restarts }
  claim every saved in book.follow_ups {
    if is_current(book, kind, saved.follow_up) { result.has(saved.follow_up) }
  }

  var ids = List<FollowUp>()
  for saved in book.follow_ups {
    id = saved.follow_up
    if is_current(book, kind, id) and not ids.has(id) { ids.push(id) }
  }

  ids
}

fn is_current(book: Notebook, kind: Trait, id: FollowUp) -> Bool {
  id.kind == kind and id.restarts == book.restarts
}

// The follow-up that this kind's next batch is for, which is a new one if the latest is complete.
pub fn due(book: Notebook, kind: Trait) -> FollowUp {
  claim result.kind == kind and result.restarts == book.restarts
  claim not is_complete(book, result)

  latest = begun(book, kind).max_by(id => id.number)
    else return FollowUp { kind, number: 0, restarts: book.restarts }
  if is_complete(book, latest) { FollowUp { ..latest, number: latest.number + 1 } } else { latest }
}

// `skips` is how many of the follow-up's eight batches were skipped.
pub data Judged { outcome: Outcome, skips: Size }

pub fn result_of(book: Notebook, id: FollowUp) -> Judged? {
  claim (result is not none) == is_complete(book, id)
  claim if result is some(found) {
    found.skips == count_skips(counted(book, id))
      and (found.outcome == :too_many_skipped) == (found.skips > 2)
  }

  if not is_complete(book, id) { return none }
  trials = counted(book, id)
  Judged { outcome: outcome.of(id.kind, trials), skips: count_skips(trials) }
}

// The results of this kind's complete follow-ups, oldest first.
pub fn results(book: Notebook, kind: Trait) -> List<Judged> {
  begun(book, kind).filter_map(id => result_of(book, id))
}

// A guess for the harvest or for another follow-up doesn't change a follow-up's result. Once there
// is one, nor does any guess at all.
pub proof fn is_judged_alone(
  before: Notebook,
  after: Notebook,
  id: FollowUp,
  trial: Trial,
  dealt_for: FollowUp?,
) {
  require notebook.is_added(before, after, trial, dealt_for)
  claim if dealt_for != id or is_complete(before, id) {
    result_of(after, id) == result_of(before, id)
  }

  if dealt_for != id {
    prove identical(after.guesses_for(id), before.guesses_for(id))
  } else if is_complete(before, id) {
    keeps_the_first(before.guesses_for(id), after.guesses_for(id))
  }
}

proof fn keeps_the_first(before: [Trial], after: [Trial]) {
  require after.starts_with(before) and has_every_recipe(before)
  claim identical(first_of_each(after), first_of_each(before))

  prove identical(first_places(after), first_places(before))
}

// A skip's colors have no say in which guesses count.
pub proof fn counts_the_same_places(a: Notebook, b: Notebook, id: FollowUp) {
  require differ_only_in_skips(a.guesses_for(id), b.guesses_for(id))
  claim differ_only_in_skips(counted(a, id), counted(b, id))
  claim is_complete(a, id) == is_complete(b, id)

  prove identical(places_by_recipe(a.guesses_for(id)), places_by_recipe(b.guesses_for(id)))
}

// Two notebooks with the same harvests say the same about them, whatever follow-ups they hold.
pub proof fn leaves_harvests_alone(a: Notebook, b: Notebook, draw: Size) {
  require a.trials == b.trials
  claim harvest_report.of(a) == harvest_report.of(b)
  claim a.next_recipe(draw) == b.next_recipe(draw)
}
