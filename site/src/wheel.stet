// Sorts a batch into a wheel around its average. A bean's direction from the hub is the way that
// its color differs, with pale at the top and brown to the right, and the most ordinary beans of
// each wedge sit nearest the hub.
import math { tau }
import ./batch { Batch }
import ./mix
import ./patio
import ./scatter { bean_count }

// The angle is in radians, counterclockwise from the right.
pub data Seat { angle: F64, distance: F64 }

pub fn Seat.x(self) -> F64 { F64(patio.center) + @distance * @angle.cos() }
pub fn Seat.y(self) -> F64 { F64(patio.center) - @distance * @angle.sin() }

// How many beans each ring seats, from the hub outward.
const ring_sizes = [21, 26, 31, 37, 42, 47, 52]
claim ring_sizes.sum() == bean_count

const hub_radius = 184.0
const ring_width = 47.0
const wedge_size = 16

// Every seat has room for the largest bean.
fn empty_seats() -> List<Seat> {
  var seats = List<Seat>()
  for ring, size in ring_sizes {
    for place in 0..size {
      angle = ((F64(place) + 0.5) / F64(size) - 0.5) * tau
      seats.push(Seat { angle, distance: hub_radius + F64(ring) * ring_width })
    }
  }

  seats
}

// Where a bean would sit if it had the wheel to itself.
fn wish_of(dealt: Batch, bean: batch.Bean) -> Seat {
  offset = mix.nearest(bean.shade).offset_from(mix.nearest(dealt.average))
  Seat { angle: F64(offset.light).atan2(F64(offset.warmth)), distance: dealt.miss(bean.shade) }
}

// Lists the seats' numbers a wedge at a time, and from the hub outward within each wedge.
fn in_wheel_order(seats: [Seat]) -> List<Int> {
  by_angle = List.filled_by(seats.size, i => i).sorted_by(i => seats[i].angle.ordered_bits())
  var order = List<Int>()
  for wedge in by_angle.chunks(wedge_size) {
    order.append(wedge.sorted_by(i => seats[i].distance.ordered_bits()))
  }

  order
}

// Returns a seat for each of the batch's beans, in the same order.
pub fn seat_beans(dealt: Batch) -> List<Seat> {
  proved require dealt.beans.size == bean_count

  wishes = dealt.beans.map(bean => wish_of(dealt, bean))
  seats = empty_seats()
  seat_order = in_wheel_order(seats)

  // The whole wheel is turned so that the beans are, on average, in the direction that they wish.
  turn = (math.sum_of(wishes, wish => wish.angle) - math.sum_of(seats, seat => seat.angle))
    / F64(bean_count)

  var taken = copy wishes
  for rank, bean in in_wheel_order(wishes) {
    seat = seats[seat_order[rank]]
    taken[bean] = Seat { ..seat, angle: seat.angle + turn }
  }

  taken
}
