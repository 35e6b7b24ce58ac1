// Simulated players, whose biases are known.
import math
import random { Rng }
import ./batch { Batch }
import ./follow_up
import ./mix { Dial, Mix, Offset }
import ./notebook { Gaps, Notebook, Trial }
import ./recipe { Recipe }
import ./traits { Trait }

pub fn fair(dealt: Batch) -> Mix { mix.nearest(dealt.average) }

// The average as it looks to an eye that counts each bean with the trait `times` over.
pub fn favoring(dealt: Batch, kind: Trait, times: F64) -> Mix {
  weighted(dealt, traits.members(dealt, kind).map(is_member => if is_member { times } else { 1.0 }))
}

// This gives the large beans 75% of the weight.
pub fn large_eye(dealt: Batch) -> Mix { favoring(dealt, :large, 3.0) }

pub fn weighted(dealt: Batch, weights: [F64]) -> Mix {
  var warmth = 0.0, light = 0.0, total = 0.0
  for i, bean in dealt.beans {
    dials = mix.nearest(bean.shade)
    warmth += weights[i] * F64(dials.warmth)
    light += weights[i] * F64(dials.light)
    total += weights[i]
  }

  mix.from_fractions(warmth / total / 1000.0, light / total / 1000.0)
}

// The weights that an eye gives the beans, if it goes by nothing but each one's color.
fn weights_by_color(dealt: Batch, weight_of: fn(Mix) -> F64) -> List<F64> {
  dealt.beans.map(bean => weight_of(mix.nearest(bean.shade)))
}

// A weight that grows smoothly along a dial, `times` over for every 300 that it's turned.
pub fn rising(dial: Int, times: F64) -> F64 { (times.ln() * F64(dial) / 300.0).exp() }

// The percentage of an eye's weight that really goes to the dark half, on average over the batches.
pub fn dark_share(batches: [Batch], weight_of: fn(Mix) -> F64) -> F64 {
  shares = batches.map(dealt => {
    weights = weights_by_color(dealt, weight_of)
    is_dark = traits.members(dealt, :dark).map(is_member => if is_member { 1.0 } else { 0.0 })
    100.0 * math.dot(weights, is_dark) / math.sum(weights)
  })

  math.sum(shares) / F64(shares.size)
}

pub fn nudged(guess: Mix, warmth: F64, light: F64) -> Mix {
  mix.from_fractions((F64(guess.warmth) + warmth) / 1000.0, (F64(guess.light) + light) / 1000.0)
}

// A hand that turns each dial this fraction of the way from its start to what the eye saw.
pub fn reaching(seen: Mix, warmth: F64, light: F64) -> Mix {
  way = seen.offset_from(mix.middle)
  nudged(mix.middle, warmth * F64(way.warmth), light * F64(way.light))
}

// A hand that slips at random. `wobble` is its standard deviation on each dial, as (warmth, light).
pub fn wobbling(seen: Mix, wobble: (F64, F64), edit rng: Rng) -> Mix {
  nudged(seen, wobble.0 * rng.normal(), wobble.1 * rng.normal())
}

// Dealing is slow, so the tests that try many hands play the same batches again.
pub fn remixed(trials: [Trial], hand: fn(Mix) -> Mix) -> List<Trial> {
  trials.map(trial => Trial { ..trial, guess: hand(trial.guess) })
}

pub fn unsteady(trials: [Trial], wobble: (F64, F64), edit rng: Rng) -> List<Trial> {
  remixed(trials, seen => wobbling(seen, wobble, edit rng))
}

// A notebook of one whole harvest.
pub fn harvest(seed: Int, eye: fn(Batch) -> Mix) -> Notebook {
  var book = Notebook()
  for i, recipe in Recipe.all {
    dealt = batch.deal(recipe, seed * 8 + i)
    book.add(Trial(dealt, eye(dealt)))
  }

  book
}

pub fn harvests(seeds: [Int], eye: fn(Batch) -> Mix) -> Notebook {
  Notebook(seeds.flat_map(seed => harvest(seed, eye).trials))
}

// The large eye plays batch i by recipe i mod 8, with seed i.
pub fn first_batches(count: Size) -> List<Trial> {
  played(List.filled_by(count, i => batch.deal(Recipe.all[i % 8], i)), large_eye)
}

pub fn deal_harvests(harvest_count: Int) -> List<Batch> {
  List.filled_by(8 * harvest_count, i => batch.deal(Recipe.all[i % 8], 48 + i))
}

// The eight batches of one follow-up.
pub fn deal_follow_up(kind: Trait, seed: Int) -> List<Batch> {
  Recipe.all.map(recipe => batch.deal(recipe, seed * 8 + Int(recipe), focus: kind))
}

pub fn played(batches: [Batch], eye: fn(Batch) -> Mix) -> List<Trial> {
  batches.map(dealt => Trial(dealt, eye(dealt)))
}

// Plays each batch with the mix that's listed for it, as (warmth, light).
pub fn mixed_as(batches: [Batch], mixes: [(Dial, Dial)]) -> List<Trial> {
  List.filled_by(batches.size, i => Trial(batches[i], Mix {
    warmth: mixes[i].0,
    light: mixes[i].1,
  }))
}

pub const skip: (Dial, Dial) = (500, 500)

// Adds batches to whichever follow-ups of this kind are due, as the game does.
pub fn add_all(edit book: Notebook, kind: Trait, trials: [Trial]) {
  for trial in trials { book.add(trial, dealt_for: follow_up.due(book, kind)) }
}

// One whole follow-up, played by a steady eye that counts its kind `times` over.
pub fn steady_follow_up(kind: Trait, times: F64) -> List<Trial> {
  played(deal_follow_up(kind, 1), dealt => favoring(dealt, kind, times))
}

pub fn skipped_follow_up() -> List<Trial> { played(deal_follow_up(:large, 2), _ => mix.middle) }

// A fair harvest, and the first `count` batches of a Position follow-up.
pub fn with_position_begun(count: Int) -> Notebook {
  var book = harvest(1, fair)
  add_all(edit book, :central, steady_follow_up(:central, 3.0)[..count])
  book
}

// The same batches, with those at these places left untouched.
pub fn skipping(trials: [Trial], places: [Int]) -> List<Trial> {
  List.filled_by(trials.size, i => if places.has(i) {
    Trial { ..trials[i], guess: mix.middle }
  } else {
    trials[i]
  })
}

pub fn played_by_color(batches: [Batch], weight_of: fn(Mix) -> F64) -> Notebook {
  trials = batches.map(dealt => Trial(dealt, weighted(dealt, weights_by_color(dealt, weight_of))))
  Notebook(trials)
}

// Whether something goes up or down in batch `i` of 16, by how many of the mask's bits `i` has.
// Any mask but 0 goes each way in eight batches. Two masks' signs multiply to the sign for their
// XOR, so any two different masks agree in just eight batches, and are uncorrelated.
fn sign_in(i: Int, mask: Int) -> Int {
  if u8(i & mask).count_ones() % 2 == 0 { 1 } else { -1 }
}

// Two harvests whose fit can be worked out by hand, since the average, each gap and the slip have a
// mask of their own. None may have 7, which is how the recipes' contrast goes. Each gap is 100, and
// each average is `spread` from the middle. `hand` is given the average, the sign of the large
// beans' gap and the sign of the slip.
pub fn made_up_harvests(spread: Int, hand: fn(Mix, F64, F64) -> Mix) -> Notebook {
  trials = List.filled_by(16, i => {
    gaps = [1, 2, 4, 8]
      .map(mask => 100 * sign_in(i, mask))
      .map(gap => Offset { warmth: gap, light: gap })
    setting = 500 + spread * sign_in(i, 3)
    average = Mix { warmth: setting, light: setting }
    Trial {
      recipe: Recipe.all[i % 8],
      average: average.shade(),
      guess: hand(average, F64(sign_in(i, 1)), F64(sign_in(i, 5))),
      gaps: Gaps { large: gaps[0], dark: gaps[1], central: gaps[2], clustered: gaps[3] },
    }
  })

  Notebook(trials)
}

// Harvests that give the large beans this pull and about this margin, and the other kinds no pull.
pub fn with_large_pull(pull: Int, margin: Int) -> Notebook {
  made_up_harvests(200, (average, large, slip) => {
    error = F64(pull) * large + 1.6 * F64(margin) * slip
    nudged(average, error, error)
  })
}

// A number from 1/9 to 9, which is as likely to be below 1 as above.
pub fn draw_times(edit rng: Rng) -> F64 { (9.0.ln() * (2.0 * rng.float() - 1.0)).exp() }

// An estimate and the ends of its range, as percentages of the weight.
pub data Shares { about: Int, least: Int, most: Int }

pub fn Shares.holds(self, share: Int) -> Bool { @least <= share <= @most }

// Reads a card's sentence, which has to have just those three figures.
pub fn shares_in(sentence: Str) -> Shares {
  figures = sentence.words().list().filter_map(word => word.cut('%').0.to_int())
  [about, least, most] = figures else panic("not three figures")
  Shares { about, least, most }
}

// Whether `judge` gives an eye that goes by color a range that holds the dark half's true share.
pub fn holds_dark_share(
  batches: [Batch],
  weight_of: fn(Mix) -> F64,
  judge: fn([Trial]) -> Shares?,
) -> Bool {
  shares = judge(played_by_color(batches, weight_of).trials) else return false
  F64(shares.least) <= dark_share(batches, weight_of).round() <= F64(shares.most)
}
