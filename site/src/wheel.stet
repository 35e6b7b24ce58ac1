// Sorts a batch into a wheel around its average. A bean's direction from the hub is the way that
// its color differs, with pale at the top and brown to the right, and the most ordinary beans of
// each wedge sit nearest the hub.
import math { tau }
import ./batch { Batch, Bean }
import ./mix { Offset }
import ./patio
import ./recipe { Lean }
import ./scatter { bean_count }

// The angle is in radians, counterclockwise from the right.
pub data Seat { angle: F64, distance: F64 }

pub fn Seat.x(self) -> F64 { F64(patio.center) + @distance * @angle.cos() }
pub fn Seat.y(self) -> F64 { F64(patio.center) - @distance * @angle.sin() }

// How many beans each ring seats, from the hub outward.
const ring_sizes = [21, 26, 31, 37, 42, 47, 52]
claim ring_sizes.sum() == bean_count

const hub_radius = 184.0
const ring_width = 47.0
const wedge_size = 16

// The bean that shows the answer lies in the middle of the wheel, and is this large.
pub const answer_radius = 105.0

const empty_wheel = empty_seats()

// The build works this out, from every pair of seats.
const is_roomy: Bool = has_room_for_largest(empty_wheel)
claim is_roomy and empty_wheel.size == bean_count

// Whether the largest bean, in any seat, is clear of the answer, the edge and the other seats.
fn has_room_for_largest(seats: [Seat]) -> Bool {
  radius = F64(patio.largest_radius)
  for i, seat in seats {
    if not (answer_radius + radius <= seat.distance <= F64(patio.center) - radius) { return false }
    for other in seats[..i] {
      if not ((seat.x() - other.x()).hypot(seat.y() - other.y()) >= 2.0 * radius) { return false }
    }
  }

  true
}

fn empty_seats() -> List<Seat> {
  var seats = List<Seat>()
  for ring, size in ring_sizes {
    for place in 0..size {
      angle = ((F64(place) + 0.5) / F64(size) - 0.5) * tau
      seats.push(Seat { angle, distance: hub_radius + F64(ring) * ring_width })
    }
  }

  seats
}

// How a bean's color differs from its batch's average.
fn offset_of(bean: Bean, dealt: Batch) -> Offset {
  mix.nearest(bean.shade).offset_from(mix.nearest(dealt.average))
}

// Where each bean would sit if it had the wheel to itself.
fn wishes_of(dealt: Batch) -> List<Seat> {
  dealt.beans.map(bean => {
    offset = offset_of(bean, dealt)
    Seat { angle: F64(offset.light).atan2(F64(offset.warmth)), distance: dealt.miss(bean.shade) }
  })
}

// Whether these are the numbers below `count`, each once.
spec fn is_numbering(numbers: [Int], count: Int) -> Bool {
  numbers.size == count
    and numbers.all(number => 0 <= number < count)
    and numbers.all_distinct(number => number)
}

// Lists the seats' numbers a wedge at a time, and from the hub outward within each wedge.
fn in_wheel_order(seats: [Seat]) -> List<Int> {
  claim is_permutation(result, range_list(0, seats.size))

  by_angle = List.filled_by(seats.size, i => i).sorted_by(i => seats[i].angle.ordered_bits())
  var order = List<Int>()
  while order.size < by_angle.size {
    invariant order.size <= by_angle.size and is_permutation(order, by_angle[..order.size])

    wedge = by_angle[order.size..min(order.size + wedge_size, by_angle.size)]
    order.append(wedge.sorted_by(i => seats[i].distance.ordered_bits()))
  }

  order
}

// Says which seat of the empty wheel each bean gets. No two get the same one.
fn seat_numbers(wishes: [Seat]) -> List<Int> {
  require wishes.size == bean_count
  claim is_numbering(result, bean_count)

  seat_order = in_wheel_order(empty_wheel)
  bean_order = in_wheel_order(wishes)
  ranks = List.filled_by(bean_count, rank => rank).sorted_by(rank => bean_order[rank])
  ranks.map(rank => seat_order[rank])
}

// The whole wheel is turned so that the beans are, on average, in the direction that they wish.
fn turn_for(wishes: [Seat]) -> F64 {
  (math.sum_of(wishes, wish => wish.angle) - math.sum_of(empty_wheel, seat => seat.angle))
    / F64(bean_count)
}

// Returns a seat for each of the batch's beans, in the same order.
pub fn seat_beans(dealt: Batch) -> List<Seat> {
  proved require dealt.beans.size == bean_count

  // Each bean has its own seat of the empty wheel, and they're all turned by the same angle.
  spec numbers = seat_numbers(wishes_of(dealt))
  claim result.size == bean_count and is_numbering(numbers, bean_count)
  claim every i, seat in result {
    identical(seat.distance, empty_wheel[numbers[i]].distance)
      and identical(seat.angle, empty_wheel[numbers[i]].angle + turn_for(wishes_of(dealt)))
  }

  wishes = wishes_of(dealt)
  turn = turn_for(wishes)
  seat_numbers(wishes).map(number => {
    seat = empty_wheel[number]
    Seat { ..seat, angle: seat.angle + turn }
  })
}

// Whether most of the beans in the quarter that lies this way differ from the average that way too.
// A follow-up's colors are two clumps, which spill into the other two quarters.
pub fn is_as_labeled(dealt: Batch, seats: [Seat], way: Lean) -> Bool {
  var seated = 0, fitting = 0
  for i, seat in seats {
    if not points(way, seat.angle.cos(), seat.angle.sin()) { continue }
    offset = offset_of(dealt.beans[i], dealt)
    seated += 1
    if points(way, F64(offset.warmth), F64(offset.light)) { fitting += 1 }
  }

  2 * fitting > seated
}

fn points(way: Lean, rightward: F64, upward: F64) -> Bool {
  F64(way.warmth) * rightward > 0.0 and F64(way.light) * upward > 0.0
}
