// The colors that coffee beans come in: a flat sheet in Oklab, with dark green, pale green, straw
// and brown at its corners. Since it's flat, the average of any beans lies on it too, and two dials
// are enough to mix it.
import json { Json }
import ./shade { Shade }

pub const full_dial = 1000

pub type Dial = Int where 0 <= it <= full_dial

// Which of the two dials is meant, with the words at the ends of its slider.
pub table Axis | low: Str | high: Str {
  warmth       | "Green"  | "Brown"
  light        | "Dark"   | "Pale"
}

pub fn Axis.slider_name(self) -> Text { "{@low} to {@high}" }

pub data Mix { warmth: Dial, light: Dial }
pub Mix is Json

pub fn Mix.along(self, axis: Axis) -> Dial {
  match axis {
    :warmth => @warmth
    :light => @light
  }
}

pub fn Mix.turned(self, axis: Axis, to: Dial) -> Mix {
  match axis {
    :warmth => Mix { ..self, warmth: to }
    :light => Mix { ..self, light: to }
  }
}

// The player's bean starts here in every batch, so it gives nothing away.
pub const middle = Mix { warmth: 500, light: 500 }

const darkest = 3600
const greenest = -520

// How far a whole turn of each dial moves through Oklab.
const lightness_span = 5000
const redness_span = 1160

// Pale beans are a little less red than dark ones, or the palest would be an orange that a screen
// can't show.
const fading = 340

pub fn Mix.shade(self) -> Shade {
  lightness = darkest + @light * lightness_span / full_dial
  redness = greenest + (@warmth * redness_span - @light * fading) / full_dial
  Shade { lightness, redness, yellowness: 340 + lightness / 15 + redness / 8 }
}

// Each fraction runs from 0 to 1, and anything past an end stops there.
pub fn from_fractions(warmth: F64, light: F64) -> Mix {
  Mix { warmth: dial_at(warmth), light: dial_at(light) }
}

fn dial_at(fraction: F64) -> Dial {
  (fraction * F64(full_dial)).round().to_int_clamped(0, full_dial)
}

// Where the dials have to be to make this shade.
pub fn nearest(shade: Shade) -> Mix {
  light = F64(shade.lightness - darkest) / F64(lightness_span)
  warmth = (F64(shade.redness - greenest) + light * F64(fading)) / F64(redness_span)
  from_fractions(warmth, light)
}

pub type Turn = Int where -full_dial <= it <= full_dial

// How far each dial has to be turned to get from one mix to another.
pub data Offset { warmth: Turn, light: Turn }
pub Offset is Json

pub fn Offset.along(self, axis: Axis) -> Turn {
  match axis {
    :warmth => @warmth
    :light => @light
  }
}

pub fn Mix.offset_from(self, origin: Mix) -> Offset {
  Offset { warmth: @warmth - origin.warmth, light: @light - origin.light }
}
