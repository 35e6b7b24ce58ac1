// Batches that an older version of the game dealt and saved. The text is as that version wrote it,
// so don't make it again when the dealing changes.
import json
import test_tabs { css }
import ./batch
import ./eyes { deal_harvests, favoring, played_by_color, rising, shares_in }
import ./harvest_report
import ./luck { Luck }
import ./notebook { Notebook, Trial }
import ./players { NoLuck, lock_in, look, open_with_text, saved_trials, turn_dials }
import ./recipe { Recipe }

// One harvest, from a steady eye that counts large beans three times over.
const favors_large: Str = embed "older/favors_large.json"

// Three harvests, from a steady eye that gives a bean three times the weight for every 30% further
// toward brown.
const favors_brown: Str = embed "older/favors_brown.json"

fn trials_in(text: Str) -> List<Trial> {
  (json.try_decode<Notebook>(text) else panic("the notebook can't be read")).trials
}

test "an older harvest still counts, alone and with a new one" with test_tabs, Luck = NoLuck {} {
  set_time_limit(3m)
  tab = open_with_text(favors_large)
  tab.click("Your eye")
  expect tab.texts(css("#totals"))[0].starts_with("8 played,")
  expect tab.texts(css("h2")) == ["Large beans pull your eye"]
  for recipe in Recipe.all {
    look(tab, "Rake another batch")
    turn_dials(tab, favoring(batch.deal(recipe, 0), :large, 3.0))
    lock_in(tab)
    tab.click("Your eye")
  }

  expect tab.texts(css("#totals"))[0].starts_with("16 played,")
  expect tab.texts(css("h2")) == ["Large beans pull your eye"]
  expect shares_in(tab.texts(css("#card-large p"))[0]).holds(75)
  expect saved_trials(tab)[..8] == trials_in(favors_large)
}

fn is_any_blamed(take trials: List<Trial>) -> Bool {
  all = harvest_report.of(Notebook(trials)).findings() else panic("there are no findings")
  all.any(found => found.verdict() == :blamed)
}

// If today's colors were spread wider than the older ones, a taste for brown would move the newer
// mixes further. The worst case is a harvest whose older batches all have one contrast, since that
// difference then goes with the dark beans' hue.
test "a taste for brown is seldom blamed on any kind, wherever the older batches end" {
  set_time_limit(2m)
  older = trials_in(favors_brown)

  // The first three harvests have the seeds that the older ones were dealt from.
  newer = played_by_color(deal_harvests(43)[24..], color => rising(color.warmth, 3.0)).trials
  contrast = each(1, -1)
  var in_one_harvest = 0, in_two = 0
  for run in 0..40 {
    (before, after) = (older[8 * (run % 3)..][..8], newer[8 * run..][..8])
    begun = before.filter(trial => trial.recipe.contrast == contrast)
    rest = after.filter(trial => trial.recipe.contrast != contrast)
    if is_any_blamed(begun + rest) { in_one_harvest += 1 }
    if is_any_blamed(before + after) { in_two += 1 }
  }

  expect in_one_harvest <= 1 and in_two <= 1
}
