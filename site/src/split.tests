import ./batch
import ./mix { Offset }

fn length(gap: Offset) -> F64 { F64(gap.warmth).hypot(F64(gap.light)) }

test "a follow-up's halves lean as planned, and differ far more than a harvest's" (
  recipe: Recipe,
  kind: Trait,
  seed: u32,
) {
  dealt = batch.deal(recipe, seed, focus: kind)
  (gap, lean) = (traits.gap(dealt, kind), lean_of(recipe, kind))
  expect gap.warmth * lean.warmth > 450 and gap.light * lean.light > 450
  expect length(gap) > 1.5 * length(traits.gap(batch.deal(recipe, seed), kind))
  expect members(dealt.beans.map(bean => bean.spot), kind) == traits.members(dealt, kind)
}

test "size, position and crowding go with no color, unless they're being followed up" (
  recipe: Recipe,
  kind: Trait,
  seed: u32,
) {
  dealt = batch.deal(recipe, seed, focus: kind)
  is_member = traits.members(dealt, kind)
  for other in [Trait.large, Trait.central, Trait.clustered] {
    if other == kind { continue }
    has_other = traits.members(dealt, other)
    expect List.filled_by(256, i => is_member[i] and has_other[i]).count(it => it) == 64
    expect length(traits.gap(dealt, other)) < 75.0
  }
}

test "a follow-up's batch has many shades, and an average that no bean has but the dials can mix" (
  recipe: Recipe,
  kind: Trait,
  seed: u32,
) {
  dealt = batch.deal(recipe, seed, focus: kind)
  expect Set.of(dealt.beans.map(bean => bean.shade)).size > 220
  expect dealt.nearest_miss() > 1.0 and dealt.miss(mix.nearest(dealt.average).shade()) < 0.1

  // There are dark greens, pale greens, straws and browns.
  offsets = dealt.beans.map(bean => mix.nearest(bean.shade).offset_from(mix.nearest(dealt.average)))
  for lean in Lean.all {
    expect offsets.any(offset => offset.warmth * lean.warmth > 0 and offset.light * lean.light > 0)
  }
}

test "a recipe says nothing about a follow-up's average, which may lie in any corner" {
  set_time_limit(2m)
  recipe = Recipe.all[each(0, 5)]
  averages = List.filled_by(80, seed => {
    mix.nearest(batch.deal(recipe, seed, focus: :large).average).offset_from(mix.middle)
  })

  expect Set.of(averages).size == 80
  for lean in Lean.all {
    expect averages.count(at => at.warmth * lean.warmth > 0 and at.light * lean.light > 0) >= 10
  }
}
