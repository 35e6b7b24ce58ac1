// The four things about a bean that may catch the eye. Each splits a batch into halves.
import ./batch { Batch }
import ./mix { Offset }
import ./shade { Shade }

pub table Trait | title: Str  | opposite: Str | heading: Str {
  large         | "Large"     | "small"       | "Size"
  dark          | "Dark"      | "pale"        | "Darkness"
  central       | "Central"   | "outer"       | "Position"
  clustered     | "Clustered" | "lone"        | "Crowding"
}

// Says, for each of the batch's beans in order, whether it has the trait.
pub fn members(batch: Batch, kind: Trait) -> List<Bool> {
  claim result.size == batch.beans.size
  claim every i, bean in batch.beans {
    match kind {
      :large => result[i] == bean.spot.is_large()
      :central => result[i] == bean.spot.is_central()
      :clustered => result[i] == bean.spot.is_in_heap
      // Every dark bean is darker than every pale one.
      :dark => every j, other in batch.beans {
        if result[i] and not result[j] { bean.shade.lightness < other.shade.lightness }
      }
    }
  }

  match kind {
    :large => batch.beans.map(bean => bean.spot.is_large())
    :central => batch.beans.map(bean => bean.spot.is_central())
    :clustered => batch.beans.map(bean => bean.spot.is_in_heap)
    :dark => {
      median = batch.beans.map(bean => bean.shade.lightness).sorted()[batch.beans.size / 2]
      batch.beans.map(bean => bean.shade.lightness < median)
    }
  }
}

// The average of the beans that have the trait, and then of those that don't.
pub fn halves(batch: Batch, kind: Trait) -> (Shade, Shade) {
  var inside = List<Shade>(), outside = List<Shade>()
  for i, is_member in members(batch, kind) {
    if is_member { inside.push(batch.beans[i].shade) } else { outside.push(batch.beans[i].shade) }
  }

  (shade.average(inside), shade.average(outside))
}

// How the beans that have the trait differ in color from the rest. An eye that favors them errs in
// this direction.
pub fn gap(batch: Batch, kind: Trait) -> Offset {
  (inside, outside) = halves(batch, kind)
  mix.nearest(inside).offset_from(mix.nearest(outside))
}
