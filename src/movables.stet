// The parameters that a batch may send, and the values that it may send them with.
import ./configuration { Configuration }
import ./constraints { Constraint }
import ./orders { Group }
import ./values { Name, Value, Values }
import ./via { Via }

// A value is known by its rank, which is its position in `values`. Those are ordered by how far
// they are from the final one, so that has rank 0.
pub data Movable { name: Name, values: List<Value>, start_rank: Size, is_in_via: Bool }

// The changed parameters come first, in their order. Every name has to be one of `current`'s.
pub fn list(current: Values, changes: Values, via: Via) -> List<Movable> {
  names = changes.keys() + via.keys().filter(name => not changes.has(name))
  names.map(name => {
    (start, end) = (current[name], changes.get(name) else current[name])
    var values = (via.get(name) else []) + [start]
    values.push_unique(end)
    values.sort_by(value => (i128(value.units) - end.units).abs())
    start_rank = values.find(start) else panic("the starting value is listed")
    Movable { name, values, start_rank, is_in_via: via.has(name) }
  })
}

// The positions of those that may take a detour.
pub fn in_via(movables: [Movable]) -> Set<Size> {
  var positions = Set<Size>()
  for position, movable in movables {
    if movable.is_in_via { positions.add(position) }
  }

  positions
}

// False if it ends as it began, and is only listed for being in `via`.
pub fn Movable.is_changed(self) -> Bool { @start_rank > 0 }

// How far one of its values is above the starting one, in units.
pub fn Movable.offset(self, rank: Size) -> i128 {
  i128(@values[rank].units) - @values[@start_rank].units
}

// How far its final value is above the starting one.
pub fn Movable.span(self) -> i128 { @offset(0) }

// A constraint for each rule.
pub fn constraints_of(configuration: Configuration, movables: [Movable]) -> List<Constraint> {
  ends = Map.of(movables, movable => (copy movable.name, movable.values[0]))
  configuration.rules.map(named => Constraint(named, configuration.values, ends))
}

// Those of the constraints that some mix of the values may break.
pub fn binding(take constraints: List<Constraint>, movables: [Movable]) -> List<Constraint> {
  bounds = movables.map(movable => {
    offsets = List.filled_by(movable.values.size, rank => movable.offset(rank)).sorted()
    (offsets[0], offsets[offsets.size - 1])
  })

  constraints.retain(constraint => constraint.may_break(parameter => bounds[parameter]))
  constraints
}

pub fn upload(group: Group, movables: [Movable]) -> Values {
  Map.of(group.sorted_by(setting => setting.parameter), setting => {
    movable = movables[setting.parameter]
    (copy movable.name, movable.values[setting.rank])
  })
}
