import math
import random
import ./batch { Batch }
import ./eyes { favoring, harvests, nudged }
import ./harvest_report
import ./mix
import ./traits { Trait }

// Deals as the game does, so the last harvest may be unfinished.
fn played_in_turn(seed: Int, count: Int) -> List<Batch> {
  var rng = random.new(seed), book = Notebook(), batches = List<Batch>()
  for _ in 0..count {
    dealt = batch.deal(book.next_recipe(rng.below(1 << 48)), rng.below(1 << 48))
    book.add(Trial(dealt, mix.middle))
    batches.push(dealt)
  }

  batches
}

fn centered(values: [F64]) -> List<F64> {
  mean = math.sum(values) / F64(values.size)
  values.map(value => value - mean)
}

// How a bean's size goes with its color on one dial, over all the beans of these batches.
fn correlation(batches: [Batch], axis: Axis) -> F64 {
  beans = batches.flat_map(dealt => dealt.beans)
  sizes = centered(beans.map(bean => F64(bean.spot.radius)))
  dials = beans.map(bean => mix.nearest(bean.shade))
  colors = centered(dials.map(at => F64(if axis == :light { at.light } else { at.warmth })))
  math.dot(sizes, colors) / (math.dot(sizes, sizes) * math.dot(colors, colors)).sqrt()
}

// The proofs are about recipes, and this is about the beans that they were dealt as. Over 300
// seeds, the most that was seen was 0.028 after whole harvests, and 0.166 in between.
test "a bean's size says little about its color, after any batch that can get a report" {
  batches = played_in_turn(each(0..8), 16)
  for axis in Axis.all {
    expect correlation(batches[..1], axis).abs() > 0.15
    for count in 8..=16 {
      expect correlation(batches[..count], axis).abs() < if count % 8 == 0 { 0.03 } else { 0.2 }
    }
  }
}

test "any deal leans as its recipe says" (recipe: Recipe, seed: u32) {
  gaps = Trial(batch.deal(recipe, seed), mix.middle).gaps
  for (gap, lean) in [
    (gaps.large, recipe.large),
    (gaps.central, recipe.central),
    (gaps.clustered, recipe.clustered),
  ] {
    expect gap.light * lean.light > 0 and gap.warmth * lean.warmth > 0
  }
}

// A habit of mixing dark and brown is what an unfinished harvest might pin on the large beans.
test "no part of a second harvest gets one kind of bean blamed for another's pull, or for a habit" {
  kind = each(Trait.all)
  both = harvests([1, 2], dealt => nudged(favoring(dealt, kind, 3.0), 40.0, -60.0))
  for chosen in 0..256 {
    var book = Notebook(both.trials[..8])
    for i, trial in both.trials[8..] {
      if ((chosen >> i) & 1) == 1 { book.add(trial) }
    }

    for found in harvest_report.of(book).findings() else panic("there are no findings") {
      expect (found.verdict() == :blamed) == (found.kind == kind)
      expect (found.pull - if found.kind == kind { 25 } else { 0 }).abs() <= 1
    }
  }
}
