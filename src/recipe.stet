// Chooses the loads that read one field by itself, and the stores that write it.
import ./description { Processor }
import ./memory { PlacedField }
import ./planner { Access, Direction, carry_all, fit_one_access, is_wired_to }
import ./steps { Width }
import ./wiring { Wiring }

// Returns the accesses of a field's recipe. A last field is written by the narrowest store that
// holds all of it, if there is one, since a reader could otherwise see half of it change.
pub fn for_field(path: Wiring, field: PlacedField, direction: Direction) -> List<Access> {
  proved require Width.all.any(width => path.allows(width))

  claim never panics
  claim terminates
  claim every access in result { path.allows(access.width) }
  claim every access in result { is_wired_to(access, path, field.cells) }
  claim carry_all(result, field.cells.size)
  claim if field.is_last and fit_one_access(field.cells, path.routes()) { result.size == 1 }

  if field.is_last and direction is :writing {
    for route in path.routes() {
      stores = planner.cover(route, field.cells)
      if stores.size == 1 { return stores }
    }
  }

  planner.plan(path, field.cells, direction)
}

// A recipe only uses widths that its processor has, and that every one of its bridges has.
pub proof fn widths_are_carried(processor: Processor, field: PlacedField, direction: Direction) {
  claim if processor.path() returns path {
    every access in for_field(path, field, direction) { processor.carries(access.width) }
  }
}
