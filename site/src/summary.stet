// Puts the findings into words.
import ./excess { Excess }
import ./faults { Faults }
import ./finding { Finding, Verdict }
import ./follow_up { Judged }
import ./harvest_report { Conclusion }
import ./mix { Axis }
import ./outcome { Outcome, most_skips }
import ./standing { Standing }
import ./traits { Trait }
import ./variety { fewest_unskipped }

// The half of the beans that got more than its share.
fn favored(kind: Trait, pull: Int) -> Text {
  if pull >= 0 { kind.name } else { kind.opposite }
}

// The percentage of the weight that a half got, if it got this much beyond its fair share.
pub fn share(excess: Int) -> Int { (50 + excess).clamp(0, 100) }

// `outcomes` has a list for each Trait, of its follow-ups' results.
pub fn headline(conclusion: Conclusion, outcomes: [List<Outcome>]) -> Text {
  match conclusion {
    :weighed(all) => headline_from(all, outcomes: outcomes)
    :withheld(dials) if dials.at_ends.is_empty() => "Your mixes haven't followed the batches"
    :withheld(_) => "Too many mixes went to the very end"
    :too_many_skipped(_) => "Too many batches were skipped"
    :too_soon(_) => "Too soon to blame any bean"
  }
}

fn headline_from(by_harvests: [Finding], outcomes: [List<Outcome>] = [[], [], [], []]) -> Text {
  all = by_harvests.map(found => standing.of(found, outcomes[Int(found.kind)]))
  if names_with(all, :blamed) is some(names) { return "{names} beans pull your eye" }
  if names_with(all, :suspected) is some(names) { return "{names} beans may be pulling your eye" }
  if all.all(found => found.verdict == :even) { return "Your eye weighs the beans evenly" }
  "No kind of bean stands out yet"
}

// Lists the favored halves that have this verdict, as in "Large, pale and central".
fn names_with(all: [Standing], verdict: Verdict) -> Text? {
  var names =
    all.filter(found => found.verdict == verdict).map(found => favored(found.kind, found.pull))
  last = try names.pop()
  capitalized(if names.is_empty() { last } else { "{names.join(", ")} and {last}" })
}

pub fn capitalized(words: Str) -> Text { words[..1].upper_ascii() + words[1..] }

// The sentences below the headline.
pub fn lead(conclusion: Conclusion) -> Text {
  match conclusion {
    :weighed(_) =>
      "Each kind of bean is half of a batch, so a fair eye gives it 50% of the weight. "
        + "More batches narrow the ranges."
    :withheld(dials) if dials.at_ends.is_empty() => "{blame(dials)} "
      + "Play more batches, and move both sliders, or the pad, to the average that you see."
    :withheld(dials) => "{blame(dials)} "
      + "Play more batches, and keep away from the ends of the sliders and the edges of the pad."
    :too_many_skipped(skips) => "{skips} batches were skipped, and a report needs "
      + "{fewest_unskipped} that weren't. Play more batches, and mix the average that you see."
    :too_soon(recipes_left) => {
      ask = if recipes_left > 0 {
        "Play {recipes_left.with_noun("more batch", "more batches")}."
      } else {
        "Keep playing."
      }

      "{ask} Size and color have to vary separately before either can be blamed."
    }
  }
}

pub table label(verdict: Verdict) -> Str {
  :blamed    => "A clear pull"
  :suspected => "A hint"
  :even      => "Even"
  :unclear   => "Can't tell yet"
}

pub fn detail(found: Finding) -> Text { weight_given(found.kind, found.excess()) }

fn weight_given(kind: Trait, excess: Excess) -> Text {
  (low, high) = if excess.likely >= 0 {
    (excess.low, excess.high)
  } else {
    (-excess.high, -excess.low)
  }

  "{capitalized(favored(kind, excess.likely))} beans got about {share(excess.likely.abs())}% of your "
    + "weight, and very likely {share(low)}% to {share(high)}%."
}

pub table outcome_label(found: Outcome) -> Str {
  :clear_pull(_)                                 => "A clear pull"
  :no_pull(_)                                    => "No pull found"
  :cant_tell(_)                                  => "Can't tell"
  :withheld(_) or :too_many_skipped or :unvaried => "No result"
}

pub fn outcome_detail(kind: Trait, found: Judged) -> Text {
  said = match found.outcome {
    :clear_pull(_) | :no_pull(_) | :cant_tell(_) =>
      weight_given(kind, found.outcome.excess() else panic("these all have a range"))
    :withheld(dials) => blame(dials)
    :too_many_skipped =>
      return "{found.skips} batches were skipped, and a result allows for only {most_skips}."
    :unvaried => "Its batches didn't vary size and color separately."
  }

  if found.skips == 0 { said } else { "{said} {note_on_skips(found.skips)}" }
}

pub fn note_on_skips(skips: Size) -> Text {
  "{skips.with_noun("skipped batch is", "skipped batches are")} left out."
}

pub fn note_on_waiting(later: Size) -> Text {
  "{later.with_noun("later batch isn't", "later batches aren't")} counted yet."
}

// Names each slider that was at fault, and says why.
fn blame(found: Faults) -> Text {
  var sentences = List<Text>()
  if not found.at_ends.is_empty() {
    sentences.push(
      "{sliders(found.at_ends)} went to the very end too often. "
        + "A slider that's at its end can't show how much further you'd have gone."
    )
  }

  if not found.astray.is_empty() {
    sentences.push(
      "{sliders(found.astray)} didn't follow the batches closely enough to tell what your eye saw."
    )
  }

  sentences.join(" ")
}

fn sliders(axes: [Axis]) -> Text { axes.map(axis => "“{axis.slider_name()}”").join(" and ") }
