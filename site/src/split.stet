// Colors a follow-up's batch. The two halves of one kind go to opposite corners of the sheet, and
// nothing else about a bean has any say in its color.
import random { Rng }
import ./dye { between }
import ./mix { Mix }
import ./patio { Spot }
import ./recipe { Lean, Recipe }
import ./traits { Trait }

// Which way the kind's own half leans. It borrows the recipes' column for clustered beans, since
// that one goes with their contrast as the fit expects.
pub fn lean_of(recipe: Recipe, kind: Trait) -> Lean {
  // So the darker half is the greener one in one contrast, and the browner one in the other.
  claim result.warmth * result.light == recipe.contrast
  claim if kind == :dark { result.light == -1 }

  if kind != :dark { return recipe.clustered }
  if recipe.contrast > 0 { :dark_green } else { :brown }
}

// Over a follow-up, a kind takes each of the four colors twice. Dark beans are green four times,
// and brown four times.
claim every kind: Trait {
  every lean: Lean {
    Recipe.all.count(recipe => lean_of(recipe, kind) == lean)
      == if kind != :dark { 2 } else if lean.light < 0 { 4 } else { 0 }
  }
}

// Says, for each spot in order, whether its bean goes to the kind's own half. The dark half takes
// every other bean of each size, position and crowding, so that it goes with none of them.
fn members(spots: [Spot], kind: Trait) -> List<Bool> {
  claim result.size == spots.size

  // Of the beans that are alike in size, position and crowding, half are dark.
  claim if kind == :dark {
    every sample in spots {
      range_list(0, spots.size).count(i => result[i] and is_alike(spots[i], sample))
        == (spots.count(spot => is_alike(spot, sample)) + 1) / 2
    }
  }

  is_member = List.filled_by(spots.size, i => match kind {
    :large => spots[i].is_large()
    :central => spots[i].is_central()
    :clustered => spots[i].is_in_heap
    :dark => spots[..i].count(other => is_alike(other, spots[i])) % 2 == 0
  })

  if kind == :dark {
    prove every sample in spots {
      range_list(0, spots.size).count(i => is_member[i] and is_alike(spots[i], sample))
        == (spots.count(spot => is_alike(spot, sample)) + 1) / 2
    } by {
      takes_half(spots, is_member, sample, spots.size)
    }
  }

  is_member
}

proof fn takes_half(spots: [Spot], is_dark: [Bool], sample: Spot, count: Int) {
  require 0 <= count <= spots.size and is_dark.size == spots.size
  require every i, spot in spots {
    is_dark[i] == (spots[..i].count(other => is_alike(other, spot)) % 2 == 0)
  }

  claim range_list(0, count).count(i => is_dark[i] and is_alike(spots[i], sample))
    == (spots[..count].count(spot => is_alike(spot, sample)) + 1) / 2

  if count > 0 {
    takes_half(spots, is_dark, sample, count - 1)
    if is_alike(spots[count - 1], sample) {
      prove spots[..count - 1].count(other => is_alike(other, spots[count - 1]))
        == spots[..count - 1].count(spot => is_alike(spot, sample))
    }
  }
}

fn is_alike(a: Spot, b: Spot) -> Bool {
  a.is_large() == b.is_large() and a.is_central() == b.is_central() and a.is_in_heap == b.is_in_heap
}

// How far a bean may be from the batch's middle, as a fraction of each dial. More would part the
// halves further, but the averages need the rest of the dial to show how far a hand goes.
const radius = 0.34

pub fn colors(spots: [Spot], recipe: Recipe, kind: Trait, edit rng: Rng) -> List<Mix> {
  claim result.size == spots.size

  lean = lean_of(recipe, kind)
  (warmth, light) = (draw_middle(edit rng), draw_middle(edit rng))
  sides = members(spots, kind)
  var inside = draw_warmths(sides.count(is_member => is_member), edit rng)
  var outside = draw_warmths(sides.count(is_member => not is_member), edit rng)
  sides.map(is_member => {
    side = if is_member { radius } else { -radius }
    depth = (if is_member { inside.pop() } else { outside.pop() }) else panic("too few were drawn")
    mix.from_fractions(
      warmth + side * F64(lean.warmth) * depth,
      light + side * F64(lean.light) * draw_light(edit rng),
    )
  })
}

// This owes nothing to the recipe, or a player could tell from the batches that have been played
// where the rest will lie.
fn draw_middle(edit rng: Rng) -> F64 {
  way = if rng.chance(0.5) { 1.0 } else { -1.0 }
  0.5 + way * (0.5 - radius) * between(edit rng, 0.35, 1.0)
}

// These two say how far out beans are, on their half's side. Only hue can show a pull by dark
// beans, so most beans go far in hue. The strays keep green, straw and brown in every batch.
fn draw_warmths(count: Size, edit rng: Rng) -> List<F64> {
  strays = count / 10
  var depths = List.filled_by(count, i => if i < strays {
    -1.0 + 1.75 * (F64(i) + rng.float()) / F64(strays)
  } else {
    between(edit rng, 0.75, 1.0)
  })

  rng.shuffle(edit depths)
  depths
}

// None comes near the middle, so the average is no bean's color, and the darker half is all on one
// side.
fn draw_light(edit rng: Rng) -> F64 { 1.0 - 0.8 * rng.float().powi(2) }
