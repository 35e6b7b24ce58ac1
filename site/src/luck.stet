// The page's only source of chance. It's a port so that a test can know which batch is dealt.
pub port Luck {
  draw() -> Size
}

pub data RealLuck {}

pub RealLuck is Luck {
  fn draw(self) -> Size { Random.below(1 << 48) }
}
