// A batch of beans on the patio, with its true average.
import random
import ./dye
import ./patio { Patio, Spot, is_on_patio, overlap }
import ./recipe { Recipe }
import ./scatter { bean_count }
import ./shade { Shade, is_distance, is_mean }
import ./split
import ./traits { Trait }

pub data Bean { spot: Spot, shade: Shade }

pub type Batch {
  pub readonly recipe: Recipe,
  pub readonly beans: List<Bean>,
  pub readonly average: Shade,
}
  // Every bean is fully visible.
  claim every bean in @beans { is_on_patio(bean.spot) }
  claim every later in 0..@beans.size {
    every earlier in 0..later { not overlap(@beans[later].spot, @beans[earlier].spot) }
  }
  // Every bean counts exactly once toward the average, whatever its size.
  claim @beans.size > 0
  claim is_mean(@average.lightness, @beans.sum(bean => bean.shade.lightness), @beans.size)
  claim is_mean(@average.redness, @beans.sum(bean => bean.shade.redness), @beans.size)
  claim is_mean(@average.yellowness, @beans.sum(bean => bean.shade.yellowness), @beans.size)

// Puts a bean of each shade on the spot that's at the same place in the patio's list.
pub fn Batch.new(recipe: Recipe, ground: Patio, shades: [Shade]) -> Batch {
  require shades.size == ground.spots.size and shades.size > 0
  claim result.recipe == recipe and result.beans.size == shades.size
  claim every i, bean in result.beans { bean.spot == ground.spots[i] and bean.shade == shades[i] }

  beans = List.filled_by(shades.size, i => Bean { spot: ground.spots[i], shade: shades[i] })
  average = shade.average(beans.map(bean => bean.shade))
  Batch { recipe, beans, average }
}

// The game only plays batches of this size, which is what the wheel has seats for.
pub type FullBatch = Batch where it.beans.size == bean_count

// `focus` is the kind of bean that's being followed up, and is none in a harvest.
pub fn deal(recipe: Recipe, seed: Int, focus: Trait? = none) -> FullBatch {
  claim result.beans.size == bean_count and result.recipe == recipe

  // So half of the beans are large, whether they're central or not, and heaped or not.
  claim every kind: scatter.Kind {
    scatter.count_kind(result.beans.map(bean => bean.spot), kind) == bean_count / 8
  }

  var rng = random.new(seed)
  ground = scatter.scatter(edit rng)
  colors = if focus is some(kind) {
    split.colors(ground.spots, recipe, kind, edit rng)
  } else {
    ring = dye.choose_ring(recipe, edit rng)
    ground.spots.map(spot => ring.dye(spot, recipe, edit rng))
  }

  Batch(recipe, ground, colors.map(color => color.shade()))
}

// The error of a guess, in points.
pub fn Batch.miss(self, guess: Shade) -> F64 {
  claim is_distance(result, guess, @average)

  guess.points_from(@average)
}

pub fn Batch.count_farther_than(self, guess: Shade) -> Int {
  claim result == @beans.count(bean => @miss(bean.shade) > @miss(guess))

  prove every bean in @beans {
    (@miss(bean.shade) > @miss(guess))
      == (bean.shade.squared_distance(@average) > guess.squared_distance(@average))
  } by {
    shade.nearer_scores_better(guess, bean.shade, @average)
  }

  error = guess.squared_distance(@average)
  @beans.count(bean => bean.shade.squared_distance(@average) > error)
}

// How many points from the average the most average bean is.
pub fn Batch.nearest_miss(self) -> F64 {
  claim any bean in @beans { is_distance(result, bean.shade, @average) }
  claim every bean in @beans { result <= @miss(bean.shade) }

  nearest = @beans.min_by(bean => bean.shade.squared_distance(@average)) else panic("no beans")
  prove every bean in @beans { @miss(nearest.shade) <= @miss(bean.shade) } by {
    shade.nearer_scores_better(bean.shade, nearest.shade, @average)
  }

  @miss(nearest.shade)
}
