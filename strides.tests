const top = Int.max_value()

fn is_within(position: i128, step: Width, reach: Hertz) -> Bool {
  past = position.floor_mod(step)
  past <= reach or step - past <= reach
}

fn one_by_one(start: Int, stride: Width, step: Width, reach: Hertz, most: Hertz) -> Hertz? {
  for count in 0..=most {
    if is_within(start + i128(count) * stride, step, reach) { return count }
  }

  none
}

test "every small walk ends where it would if it took one stride at a time" {
  for step in 1..=21 {
    for stride in 1..=23 {
      for start in -step..=step {
        for reach in 0..=step / 2 + 1 {
          expect until_near(start, stride, step, reach, step)
            == one_by_one(start, stride, step, reach, step)
        }
      }
    }
  }
}

test "so does a short walk with numbers of any size" (
  start: Int,
  stride: Width,
  step: Width,
  reach: Hertz,
  most: u8,
) {
  expect until_near(start, stride, step, reach, most)
    == one_by_one(start, stride, step, reach, most)
}

test "a walk may take exactly the most strides that it's allowed" {
  expect until_near(1, 1, top, 0, top - 1) == top - 1
  expect until_near(1, 1, top, 0, top - 2) is none
}

test "a walk that can never come near gives up, however far it may go" {
  expect until_near(1, 2, top - 1, 0, top) is none
  expect until_near(5, top, top, 4, top) is none
}

// Neighboring Fibonacci numbers take Euclid's algorithm longest. They have no common factor, so the
// walk meets a multiple just once in each `step` strides.
test "the longest walks find the one count that was planted" (planted: Hertz) {
  (stride, step) = (4_660_046_610_375_530_309, 7_540_113_804_746_346_429)
  start = Int((-i128(planted) * stride).floor_mod(step))
  expect until_near(start, stride, step, 0, top) == planted % step
}
