// What the canvas shows at each moment of a round.
import ./pose { Pose }
import ./rake
import ./round { Round }
import ./wheel { Seat }

// `rake_x` is where the rake's head is, and `answer` is the bean in the middle of the wheel.
pub data Scene { beans: List<Pose>, rake_x: Int? = none, answer: Pose? = none }

// `seats` and `is_shown` have an item for each bean, and only matter once the guess is in.
pub fn of(round: Round, look_time: Int, sort_time: Int, seats: [Seat], is_shown: [Bool]) -> Scene {
  spec beans = round.dealt.beans

  // For two seconds of the look, each bean lies on its spot in its own color, with nothing over it.
  claim if round.phase == :looking and 1100 <= look_time < 3100 {
    result.rake_x is none
      and result.answer is none
      and result.beans.size == beans.size
      and every i, bean in beans {
        pose.lies_on(result.beans[i], bean.spot) and pose.is_face_up(result.beans[i], bean.shade)
      }
  }

  // While the player mixes, their own bean is shown, and every other is face down.
  claim if round.phase == :mixing {
    result.answer is none and pose.shows_only(result.beans, round.guess.shade())
  }

  // The answer is the guess beside the true average, and never shows before the guess is in.
  claim (result.answer is not none) == (round.phase == :revealed and sort_time != 0)
  claim if result.answer is some(hub) {
    hub.color_shown() == round.guess.shade() and hub.other_half == round.dealt.average
  }

  match round.phase {
    :welcome => Scene {
      beans: pose.rolled(round.dealt, look_time),
      rake_x: rake.head_at(look_time),
    }
    :looking => Scene { beans: pose.raked(round.dealt, look_time), rake_x: rake.head_at(look_time) }
    :mixing => Scene { beans: pose.mixing(round.dealt, round.guess.shade()) }
    :revealed => revealed(round, sort_time, seats, is_shown)
  }
}

// The hub grows as the beans make room for it. Half of it is the guess, and half the true color.
fn revealed(round: Round, sort_time: Int, seats: [Seat], is_shown: [Bool]) -> Scene {
  var beans = pose.sorting(round.dealt, seats, sort_time)
  for i, is_face_up in is_shown {
    if not is_face_up { beans[i].face = 0.0 }
  }

  if sort_time == 0 { return Scene { beans } }
  progress = pose.eased(F64(sort_time) / F64(pose.sorting_time))
  hub = pose.centerpiece(round.guess.shade(), wheel.answer_radius * progress)
  Scene { beans, answer: Pose { ..hub, other_half: round.dealt.average } }
}
