import ./traits { Trait }

fn found(kind: Trait, pull: Int, margin: Size) -> Finding { Finding { kind, pull, margin } }

test "the headline names what's blamed, and a suspect only if nothing is" {
  suspect = found(:clustered, 18, 20)
  expect headline([found(:large, 30, 10), found(:dark, -30, 10), found(:central, 9, 5), suspect])
    == "Large, pale and central beans pull your eye"
  expect headline([found(:large, 0, 30), suspect]) == "Clustered beans may be pulling your eye"
  expect headline([found(:large, 0, 30), found(:dark, 0, 3)]) == "No kind of bean stands out yet"
  expect headline([found(:large, 1, 3), found(:dark, 0, 3)]) == "Your eye weighs the beans evenly"
}

expect detail(found(:large, -20, 12))
  == "Small beans got about 70% of your weight, and very likely 58% to 82%."

expect detail(found(:dark, 40, 300))
  == "Dark beans got about 90% of your weight, and very likely 0% to 100%."
