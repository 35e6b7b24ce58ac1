// Puts the outcome of one batch into words.
import ./mix { Offset }
import ./notebook { Trial }
import ./traits { Trait }

// The grade goes by the figure that's shown, which has one decimal place.
pub fn grade(miss: F64) -> Str { grade_for_tenths((miss * 10.0).round().to_int_clamped()) }

table grade_for_tenths(tenths: Int) -> Str {
  0..=10  => "Spot on"
  11..=20 => "Very close"
  21..=35 => "Close"
  36..=70 => "A shade off"
  else    => "Way off"
}

// A smaller turn of a dial than this isn't worth a word.
const noticeable = 20

fn is_noticeable(offset: Offset) -> Bool {
  max(offset.warmth.abs(), offset.light.abs()) >= noticeable
}

// Describes one color beside another, as in "darker and greener than".
pub fn comparison(offset: Offset) -> Text {
  var words = List<Text>()
  if offset.light >= noticeable { words.push("paler") }
  if offset.light <= -noticeable { words.push("darker") }
  if offset.warmth >= noticeable { words.push("browner") }
  if offset.warmth <= -noticeable { words.push("greener") }
  if words.is_empty() { "almost the same as" } else { "{words.join(" and ")} than" }
}

pub fn trait_story(trial: Trial, kind: Trait) -> Text {
  gap = trial.gap(kind)
  colors = "The {kind.name} beans were {comparison(gap)} the {kind.opposite} ones."
  match leaning_of(trial, kind) {
    :toward => "{colors} Your mix leaned toward the {kind.name} ones."
    :away => "{colors} Your mix leaned toward the {kind.opposite} ones."
    :neither => "{colors} Your mix leaned toward neither."
    :untouched => "{colors} Your bean was left as it started."
  }
}

type Leaning = toward | away | neither | untouched

// A bean that's still as it started has an error, but that says nothing about the eye.
fn leaning_of(trial: Trial, kind: Trait) -> Leaning {
  claim (result == :untouched) == (trial.guess.warmth == 500 and trial.guess.light == 500)

  // A lean is only named between halves whose colors the note tells apart.
  claim if comparison(trial.gap(kind)) == "almost the same as" { result is :neither | :untouched }

  if trial.is_skipped() { :untouched } else { leaning(trial.error(), trial.gap(kind)) }
}

// An error leans along a gap if both are noticeable, and their directions are within 60 degrees.
fn leaning(error: Offset, gap: Offset) -> Leaning {
  if not is_noticeable(error) or not is_noticeable(gap) { return :neither }
  along = dot(error, gap)
  if 4 * along * along <= dot(error, error) * dot(gap, gap) { return :neither }
  if along > 0 { :toward } else { :away }
}

fn dot(a: Offset, b: Offset) -> Int { Int(a.warmth) * b.warmth + Int(a.light) * b.light }
