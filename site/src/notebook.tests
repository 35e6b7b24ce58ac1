const no_gap = Offset { warmth: 0, light: 0 }

fn trial_of(recipe: Recipe) -> Trial {
  gaps = Gaps { large: no_gap, dark: no_gap, central: no_gap, clustered: no_gap }
  Trial { recipe, average: mix.middle.shade(), guess: Mix { warmth: 500, light: 400 }, gaps }
}

// A tenth of the light dial is 500 units of lightness, 34 of redness and 29 of yellowness.
expect trial_of(:java).miss().is_near(5.020, 0.001)
expect trial_of(:java).error() == Offset { warmth: 0, light: -100 }

test "each harvest has every recipe once, whatever is drawn" (draws: List<u8>) {
  var book = Notebook()
  for draw in draws { book.add(trial_of(book.next_recipe(draw))) }
  for harvest in book.trials.chunks(harvest_size) {
    expect Set.of(harvest.map(trial => trial.recipe)).size == harvest.size
  }

  expect book.recipes_left() == max(0, 8 - draws.size)
}

test "a recipe that two tabs both played waits for the others to catch up" {
  book = Notebook([trial_of(:java), trial_of(:java)])
  expect book.recipes_left() == 7
  expect book.next_recipe(each(0..16)) != :java
}

test "a trial keeps each trait's own gap" {
  dealt = batch.deal(:mokka, 3)
  kind = each(Trait.all)
  expect Trial(dealt, mix.middle).gap(kind) == traits.gap(dealt, kind)
}

test "a notebook reads back as it was saved" (book: Notebook) {
  expect json.try_decode<Notebook>(json.encode(book)) == book
}
