fn verdict_on(pull: Int, margin: Size) -> Verdict {
  Finding { kind: :dark, pull, margin }.verdict()
}

expect verdict_on(-21, 20) == :blamed
expect verdict_on(20, 20) == :suspected
expect verdict_on(13, 20) == :unclear
expect verdict_on(3, 7) == :even
expect verdict_on(3, 8) == :unclear
