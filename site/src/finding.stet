// The harvests' figures for one kind of bean, and the verdict that goes with them.
import ./excess { Excess, least_margin }
import ./regression { Estimate }
import ./traits { Trait }

// `pull` is how far the mixes moved along the trait's gap, as a percentage of it. It's negative if
// they moved toward the other half. The truth is very likely within `margin` of it.
pub data Finding { kind: Trait, pull: Int, margin: Size }

// Whether the pull is the estimate to the nearest point, and the margin is no narrower than its
// own. Figures beyond 10,000 points are cut off, and aren't covered.
pub spec fn is_rounded(found: Finding, estimate: Estimate) -> Bool {
  (if estimate.value.abs() <= 100.0 { (F64(found.pull) - 100.0 * estimate.value).abs() <= 0.501 })
    and (if estimate.margin.abs() <= 100.0 { F64(found.margin) >= 100.0 * estimate.margin })
}

pub fn of(kind: Trait, estimate: Estimate) -> Finding {
  claim result.kind == kind and is_rounded(result, estimate)

  Finding {
    kind,
    pull: (100.0 * estimate.value).round().to_int_clamped(-10_000, 10_000),
    margin: (100.0 * estimate.margin).ceil().to_int_clamped(least_margin, 10_000),
  }
}

// A bean's size, position and crowding set its color by the half that it's in, so their pull is
// their excess. Darkness is a matter of degree: the darkest beans are about twice as far from the
// average as the dark half is, so weight that goes to them moves a mix twice as far. The mixes
// don't show which beans it went to, so the excess is anywhere from half of the pull to all of it.
pub fn Finding.excess(self) -> Excess {
  claim result.low <= result.likely <= result.high
  claim result.low <= @pull - @margin and @pull + @margin <= result.high
  claim if @kind == :dark {
    2 * result.low <= @pull - @margin + 1 and @pull + @margin - 1 <= 2 * result.high
  } else {
    result == Excess { low: @pull - @margin, likely: @pull, high: @pull + @margin }
  }

  // Widening the range never takes in a fair share that the fit has ruled out.
  claim (result.low > 0) == (@pull - @margin > 0) and (result.high < 0) == (@pull + @margin < 0)

  (low, high) = (@pull - @margin, @pull + @margin)
  if @kind != :dark { return Excess { low, likely: @pull, high } }
  Excess {
    low: min(low, low - low / 2),
    likely: @pull - @pull / 4,
    high: max(high, high - high / 2),
  }
}

pub type Verdict = blamed | suspected | even | unclear

// A pull that's surely no larger than this counts as none.
const negligible = 10

pub fn Finding.verdict(self) -> Verdict {
  // Nothing is blamed while a fair share is still in its range.
  claim (result == :blamed) == (@excess().low > 0 or @excess().high < 0)

  // No eye is called even unless its whole range is from 40% to 60%.
  claim (result == :even) == (-10 <= @excess().low <= 0 <= @excess().high <= 10)

  strength = @pull.abs()
  if strength > @margin { return :blamed }
  if strength + @margin <= negligible { return :even }
  if 3 * strength > 2 * @margin { :suspected } else { :unclear }
}

// The pull that a card's scales show. They stay level unless there's a hint or a clear pull.
pub fn Finding.tip(self) -> Int {
  claim result == if @verdict() is :even | :unclear { 0 } else { @excess().likely }

  if @verdict() is :blamed | :suspected { @excess().likely } else { 0 }
}
