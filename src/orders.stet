// What the searches find: groups of values in an order to send them, or else what's in the way.
import ./constraints { Constraint }
import ./values { UploadLimit }

// A parameter with one of its values. `parameter` is a position among the batch's movables, and
// `rank` is one among that movable's values, where 0 is the final value.
pub data Setting { parameter: Size, rank: Size }

// Settings that have to be sent together.
pub type Group = List<Setting>

pub fn with_final_values(parameters: [Size]) -> Group {
  parameters.map(parameter => Setting { parameter, rank: 0 })
}

// A constraint is known by its position among those that were searched.
pub type Outcome = found(List<Group>) | impossible(List<Size>) | out_of_budget(List<Size>)

// The groups that were found for a cluster of constraints, and the steps that finding them took.
pub data Order { groups: List<Group>, constraints: List<Constraint> = [], steps: Int = 0 }

// The parameters that it sends, once for each time that it sends them.
pub fn Order.sent(self) -> List<Size> {
  @groups.flat_map(group => group.map(setting => setting.parameter))
}

pub fn value_count(orders: [Order]) -> Int { orders.sum(order => order.groups.sum(it => it.size)) }

// Puts each group in the first upload that has room, and isn't before the group ahead of it. Groups
// that share an upload just skip a stopping point, and the orders don't affect each other. An order
// with detours has no two groups in a row that would fit, so no upload gets a parameter twice.
pub fn pack(orders: [Order], limit: UploadLimit) -> List<Group> {
  var uploads = List<Group>()
  for order in orders {
    var at = 0
    for group in order.groups {
      while at < uploads.size and uploads[at].size + group.size > limit { at += 1 }
      if at == uploads.size { uploads.push([]) }
      uploads[at].extend(group)
    }
  }

  uploads
}
