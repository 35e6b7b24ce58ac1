// What the headline makes of one kind of bean, from the harvests and its follow-ups together.
import ./finding { Finding, Verdict }
import ./outcome { Outcome }
import ./traits { Trait }

// `pull` is negative if it's the other half that was favored.
pub data Standing { kind: Trait, verdict: Verdict, pull: Int }

// `outcomes` are those of the kind's follow-ups, oldest first.
pub fn of(found: Finding, outcomes: [Outcome]) -> Standing {
  spec by_harvests = Standing { kind: found.kind, verdict: found.verdict(), pull: found.pull }
  claim if outcomes.all(is_passed_over) { result == by_harvests }

  // The latest of the others decides, except that it can't undo a harvest's clear pull.
  claim every i, latest in outcomes {
    if every later in i + 1..outcomes.size { is_passed_over(outcomes[later]) } {
      match latest {
        :clear_pull(range) => result
          == Standing { ..by_harvests, verdict: :blamed, pull: range.likely }
        :no_pull(_) if found.verdict() == :suspected => result.verdict == :unclear
        :no_pull(_) => result == by_harvests
        else => true
      }
    }
  }

  // No follow-up hides a clear pull from the harvests, or gets an eye called even.
  claim if found.verdict() == :blamed { result.verdict == :blamed }
  claim if result.verdict == :even { found.verdict() == :even }

  (verdict, pull) = match outcomes.last_where(it => it is :clear_pull(_) | :no_pull(_)) {
    some(:clear_pull(range)) => (Verdict.blamed, range.likely)
    some(:no_pull(_)) if found.verdict() == :suspected => (Verdict.unclear, found.pull)
    else => (found.verdict(), found.pull)
  }

  Standing { kind: found.kind, verdict, pull }
}

spec fn is_passed_over(found: Outcome) -> Bool {
  found is :cant_tell(_) | :withheld(_) | :too_many_skipped | :unvaried
}

// An eye that counts one half three times over gives it 25 points more than its share.
spec fn is_settled(found: Outcome) -> Bool {
  found.excess() is some(range)
    and (range.low > 0 or range.high < 0 or (-25 < range.low and range.high < 25))
}

// A follow-up changes the headline only if it finds a pull, or rules out a threefold one both ways.
pub proof fn heeds_only_the_settled(
  found: Finding,
  earlier: [Outcome],
  all: [Outcome],
  latest: Outcome,
) {
  require all == earlier + [latest]
  claim of(found, all) == of(found, earlier) or is_settled(latest)
}
