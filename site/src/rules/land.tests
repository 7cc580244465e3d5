test "the ground never overhangs" {
  for i in 1..outline.size { expect outline[i - 1].x < outline[i].x }
}

test "the mule has level ground to stand on and to land on" (stage: Stage) {
  course = course_of(stage)
  for offset in [-100.0, 0.0, ledge_margin] {
    expect ground_at(course.stand.x + offset).y == course.stand.y
  }

  if course.far_ledge is some(ledge) {
    expect ledge.has(ground_at(ledge.left)) and not ledge.has(ground_at(ledge.left - 5.0))
  }
}

test "a ball is pushed up out of the ground, even if it's buried" {
  upward = Contact { point: Vector(80.0, 0.0), normal: Vector(0.0, -1.0) }
  expect contact_of(Vector(80.0, -21.0), 20.0) is none
  expect contact_of(Vector(80.0, -19.0), 20.0) == upward
  expect contact_of(Vector(80.0, 50.0), 20.0) == upward
}
