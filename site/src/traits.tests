import ./recipe { Recipe }

test "each trait belongs to half of the beans, apart from ties for darkness" {
  dealt = batch.deal(each(Recipe.all), 7)
  for kind in Trait.all {
    count = members(dealt, kind).count(is_member => is_member)
    expect if kind == :dark { 124 <= count <= 128 } else { count == 128 }
  }
}

test "a batch's beans really do lean as its recipe says" {
  recipe = each(Recipe.all)
  dealt = batch.deal(recipe, each(0..4))
  leans = [
    (Trait.large, recipe.large),
    (Trait.central, recipe.central),
    (Trait.clustered, recipe.clustered),
  ]
  for (kind, lean) in leans {
    expect gap(dealt, kind).warmth * lean.warmth > 50
    expect gap(dealt, kind).light * lean.light > 25
  }

  expect gap(dealt, :dark).warmth * recipe.contrast > 25
  expect gap(dealt, :dark).light < 0
  expect (gap(dealt, :dark).light < -240) == (recipe.contrast == 1)
}
