// The joints that the job names as passing load. Any other is a free edge.
import ./job { Coordinate, Joints, Refused, ShearCapacity, Transfer, TransferPercent }

// The joint at x = 6000 has the axis x, and runs along y.
pub type Axis = x | y

pub data Joint { axis: Axis, at: Coordinate, percent: TransferPercent, capacity: ShearCapacity? }

pub fn Joint.name(self) -> Text { place_text(@axis, @at) }

fn place_text(axis: Axis, at: Int) -> Text { "{axis.name} = {at}" }

// They're listed with x before y, and each ascending.
pub fn named_joints(joints: Joints) -> List<Joint> {
  named_on(:x, joints.x_mm, joints.transfer) + named_on(:y, joints.y_mm, joints.transfer)
}

fn named_on(axis: Axis, places: [Coordinate], transfers: [Transfer]) -> List<Joint> {
  var named = List<Joint>()
  for transfer in transfers {
    for place in places_in(transfer, axis) {
      at = places.first_where(at => at == place)
        else fail refusal(axis, place, ", which isn't a joint")
      if named.any(joint => joint.at == at) { fail refusal(axis, place, " more than once") }
      named.push(Joint {
        axis,
        at,
        percent: transfer.percent,
        capacity: transfer.capacity_kn_per_m,
      })
    }
  }

  named.sorted_by(joint => joint.at)
}

fn places_in(transfer: Transfer, axis: Axis) -> [Int] {
  if axis is :x { transfer.x_mm } else { transfer.y_mm }
}

fn refusal(axis: Axis, place: Int, problem: Str) -> Refused {
  Refused { reason: "joints.transfer names {place_text(axis, place)}{problem}" }
}
