// The parameters that a batch may send, and the values that it may send them with.
import ./configuration { Configuration }
import ./constraints { Constraint }
import ./orders { Group }
import ./values { Name, Value, Values, max_parameters }
import ./via { Via }

// A value is known by its rank, which is its position in `values`. Those are ordered by how far
// they are from the final one, so that has rank 0.
pub data Movable { name: Name, values: List<Value>, start: Size, is_in_via: Bool }

// The changed parameters come first, in their order. Every name has to be one of `current`'s.
pub fn list(current: Values, changes: Values, via: Via) -> List<Movable> {
  names = changes.keys() + via.keys().filter(name => not changes.has(name))
  names.map(name => {
    (start, end) = (current[name], changes.get(name) else current[name])
    var values = (via.get(name) else []) + [start]
    values.push_unique(end)
    values.sort_by(value => (i128(value.units) - end.units).abs())
    rank = values.find(start) else panic("the starting value is listed")
    Movable { name, values, start: rank, is_in_via: via.has(name) }
  })
}

// The positions of those that may take a detour.
pub fn in_via(movables: [Movable]) -> Set<Size> {
  var positions = Set<Size>()
  for position, movable in movables {
    if movable.is_in_via { positions.add(position) }
  }

  positions
}

// How far one of its values is above the starting one, in units.
pub fn Movable.offset(self, rank: Size) -> i128 {
  i128(@values[rank].units) - @values[@start].units
}

// The rules that some mix of the values may break, with their shifts for one unit.
pub fn binding(configuration: Configuration, movables: [Movable]) -> List<Constraint> {
  ends = Map.of(movables, movable => (copy movable.name, movable.values[0]))
  bounds = movables.map(movable => {
    offsets = List.filled_by(movable.values.size, rank => movable.offset(rank)).sorted()
    (offsets[0], offsets[offsets.size - 1])
  })

  configuration.rules
    .map(named => Constraint.per_unit(named, configuration.values, ends))
    .filter(constraint => constraint.may_break_within(parameter => bounds[parameter]))
}

// A change sends a parameter with one of its values. One that sends its final value has the same
// number as the parameter, as in the search without detours, so that their groups can be mixed.
pub fn change(parameter: Size, rank: Size) -> Size { rank * max_parameters + parameter }

pub fn parameter_of(change: Size) -> Size { change % max_parameters }

pub fn upload(group: Group, movables: [Movable]) -> Values {
  Map.of(group.sorted_by(change => parameter_of(change)), change => {
    movable = movables[parameter_of(change)]
    (copy movable.name, movable.values[change / max_parameters])
  })
}
