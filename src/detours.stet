// Searches with detours, where some are allowed.
import ./constraints { Constraint }
import ./detour_search
import ./movables { Movable }
import ./search { Outcome }
import ./values { UploadLimit }

// As `detour_search.run`, except that the plain search is used if none of the constraints'
// parameters may take a detour, since it's the better one for that.
pub fn run(
  constraints: [Constraint],
  listed: [Movable],
  may_detour: Set<Size>,
  limit: UploadLimit,
  edit budget: Int,
) -> Outcome {
  if constraints.any(it => it.changes().any(parameter => may_detour.has(parameter))) {
    return detour_search.run(constraints, listed, may_detour, limit, edit budget)
  }

  direct = constraints.map(it => it.scaled(parameter => listed[parameter].offset(0)))
  search.run(direct, limit, edit budget)
}
