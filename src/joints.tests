fn named(transfer: [Transfer]) -> List<Joint> {
  named_joints(Joints { x_mm: [9000, 3000, 6000], y_mm: [3000, 4000], transfer })
}

test "joints are listed with x before y, each ascending, and with their own entry's numbers" {
  dowelled = Transfer { x_mm: [9000], y_mm: [3000], percent: 25, capacity_kn_per_m: 40 }
  expect named([dowelled, Transfer { x_mm: [3000], percent: 15 }]) == [
    Joint { axis: :x, at: 3000, percent: 15, capacity: none },
    Joint { axis: :x, at: 9000, percent: 25, capacity: 40 },
    Joint { axis: :y, at: 3000, percent: 25, capacity: 40 },
  ]
}

test "a place that isn't a joint on that axis is refused by name" {
  place = each(4000, 0, -3000, Int.max_value())
  expect named([Transfer { x_mm: [3000, place], percent: 25 }]) fails Refused {
    reason: "joints.transfer names x = {place}, which isn't a joint",
  }
}

test "a joint that's named twice is refused by name, in one entry or in two" {
  once = Transfer { y_mm: [4000], percent: 25 }
  transfer: List<Transfer> = each([once, once], [Transfer { ..once, y_mm: [4000, 3000, 4000] }])
  expect named(transfer) fails Refused { reason: "joints.transfer names y = 4000 more than once" }
}
