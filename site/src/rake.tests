fn time_face_up(x: Position) -> Int {
  List.filled_by(whole_look, time => turn_at(x, time)).count(turn => turn == flip)
}

test "a bean gets as long a look at one side of the patio as at the other" {
  expect time_face_up(each(0, 333, 1000)) == time_face_up(500)
}

test "a bean starts to turn as the rake reaches it" {
  expect head_at(450) == 500
  expect turn_at(500, 450) == 0 and turn_at(500, 500) == 50
  expect head_at(3550) == 500
  expect turn_at(500, 3550) == flip and turn_at(500, 3600) == flip - 50
}
