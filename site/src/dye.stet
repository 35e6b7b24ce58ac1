// Gives each bean its color, by a recipe. A batch's colors lie in a ring on the sheet, which is why
// their average is seldom the color of any bean.
import random { Rng }
import ./mix { Mix }
import ./patio { Spot }
import ./recipe { Recipe }

// The ring's middle and its radii, as fractions of each dial. Saved batches are fitted together
// with new ones, so colors have to stay as widely spread along each dial as they've been
// (older.tests).
pub type Ring { warmth: F64, light: F64, warmth_radius: F64, light_radius: F64 }

// The ring is moved off the middle of the sheet by a random amount, so that knowing the recipes
// doesn't give the answer away.
pub fn choose_ring(recipe: Recipe, edit rng: Rng) -> Ring {
  warmth_radius = 0.35
  light_radius = if recipe.contrast > 0 { 0.33 } else { 0.17 }
  Ring {
    warmth: 0.5 + F64(recipe.whole.warmth) * (0.5 - warmth_radius) * between(edit rng, 0.3, 1.0),
    light: 0.5 + F64(recipe.whole.light) * (0.5 - light_radius) * between(edit rng, 0.3, 1.0),
    warmth_radius,
    light_radius,
  }
}

// How much of a bean's color is chance, where its size and its position each count for 1.
const waywardness = 0.6

// The ring is tilted, so that the dark beans are the browner ones in some batches and the greener
// ones in others. Only that tells a pull by dark beans from a habit of mixing dark, so more tilt
// judges darkness sooner. Each dial is turned by this many radians, in opposite directions, so that
// every kind of bean keeps its lean on both.
const tilt = 0.27

// The clustered beans lean across the tilted ring, where it's narrow, so they get a harder push.
const heap_push = 1.1

// Each trait that the bean has pushes it toward that trait's lean, and each that it lacks pushes it
// away. It takes a color from the part of the ring that it's pushed to.
pub fn Ring.dye(self, spot: Spot, recipe: Recipe, edit rng: Rng) -> Mix {
  var to_warm = rng.normal() * waywardness, to_light = rng.normal() * waywardness
  pushes = [
    (spot.is_large(), recipe.large, 1.0),
    (spot.is_central(), recipe.central, 1.0),
    (spot.is_in_heap, recipe.clustered, heap_push),
  ]

  for (has_trait, lean, push) in pushes {
    sign = if has_trait { 1 } else { -1 }
    to_warm += push * F64(sign * lean.warmth)
    to_light += push * F64(sign * lean.light)
  }

  angle = to_light.atan2(to_warm)
  turn = tilt * F64(recipe.contrast)
  reach = between(edit rng, 0.55, 1.0)
  mix.from_fractions(
    @warmth + @warmth_radius * reach * (angle + turn).cos(),
    @light + @light_radius * reach * (angle - turn).sin(),
  )
}

pub fn between(edit rng: Rng, low: F64, high: F64) -> F64 { low + (high - low) * rng.float() }
