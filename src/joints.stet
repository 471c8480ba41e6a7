// The joints that the job names as passing load. Any other is a free edge.
import ./geometry { Axis }
import ./job { Coordinate, Joints, Refused, ShearCapacity, Transfer, TransferPercent }

// The joint at x = 6000 has the axis x, and runs along y.
pub data Joint { axis: Axis, at: Coordinate, percent: TransferPercent, capacity: ShearCapacity? }

pub fn Joint.name(self) -> Text { place_text(@axis, @at) }

fn place_text(axis: Axis, at: Int) -> Text { "{axis.name} = {at}" }

// The entry names the joint, and gives it its numbers.
spec fn names(transfer: Transfer, joint: Joint) -> Bool {
  (if joint.axis is :x { transfer.x_mm } else { transfer.y_mm }).has(joint.at)
    and joint.percent == transfer.percent
    and joint.capacity == transfer.capacity_kn_per_m
}

spec fn has_each(named: [Joint], axis: Axis, transfer: Transfer, places: [Int]) -> Bool {
  every place in places {
    any joint in named {
      joint.axis == axis and joint.at == place and names(transfer, joint)
    }
  }
}

// These are just the joints that the job names.
pub spec fn are_named(named: [Joint], joints: Joints) -> Bool {
  every joint in named {
    any transfer in joints.transfer { names(transfer, joint) }
  }
    and every transfer in joints.transfer {
      has_each(named, :x, transfer, transfer.x_mm) and has_each(named, :y, transfer, transfer.y_mm)
    }
}

// They're listed with x before y, and each ascending.
pub fn named_joints(joints: Joints) -> List<Joint> {
  claim if succeeds { are_named(result, joints) }

  named_on(:x, joints.x_mm, joints.transfer) + named_on(:y, joints.y_mm, joints.transfer)
}

fn named_on(axis: Axis, places: [Coordinate], transfers: [Transfer]) -> List<Joint> {
  claim if succeeds {
    every joint in result {
      any transfer in transfers { names(transfer, joint) }
    }
  }

  claim if succeeds {
    every transfer in transfers { has_each(result, axis, transfer, places_in(transfer, axis)) }
  }

  var named = List<Joint>()
  for transfer in transfers {
    for place in places_in(transfer, axis) {
      at = places.first_where(at => at == place)
        else fail refusal(axis, place, ", which isn't a joint")
      if named.any(joint => joint.at == at) { fail refusal(axis, place, " more than once") }
      named.push(Joint {
        axis,
        at,
        percent: transfer.percent,
        capacity: transfer.capacity_kn_per_m,
      })
    }
  }

  named.sorted_by(joint => joint.at)
}

fn places_in(transfer: Transfer, axis: Axis) -> [Int] {
  if axis is :x { transfer.x_mm } else { transfer.y_mm }
}

fn refusal(axis: Axis, place: Int, problem: Str) -> Refused {
  Refused { reason: "joints.transfer names {place_text(axis, place)}{problem}" }
}
