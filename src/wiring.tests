import ./steps { Step }

fn bridge(steps_by_width: [(Width, Step)]) -> Wiring {
  var wiring = Wiring.new()
  for (width, step) in steps_by_width { wiring.allow(width, step.at(width)) }
  wiring
}

fn route_at(path: Wiring, width: Width) -> Route { path.route(width) else panic("it's allowed") }

test "a big-endian processor puts the low byte last" {
  path = Wiring.of_processor(:big, Width.all)
  expect route_at(path, :bits8).reach(Spot { address: 0x105, place: 0 }) == 0x105
  expect route_at(path, :bits32).reach(Spot { address: 0x104, place: 0 }) == 0x107
  expect route_at(path, :bits64).locate(0x109) == Spot { address: 0x108, place: 6 }
}

test "a byte passes through the stages in order, from the processor to memory" {
  rotate = bridge([(:bits32, :order([1, 2, 3, 0]))])
  flip = bridge([(:bits32, :xor(8))])
  route = route_at(Wiring.of_processor(:big, Width.all).then(rotate).then(flip), :bits32)

  // The low byte leaves on lane 3, is rotated to lane 0, and is then moved to lane 8.
  expect route.reach(Spot { address: 0x100, place: 0 }) == 0x108
  expect route.locate(0x10b) == Spot { address: 0x100, place: 1 }
}

test "a path allows only the widths that all its stages do" {
  path = Wiring.of_processor(:little, [:bits8, :bits32, :bits64])
    .then(bridge([(:bits16, :straight), (:bits32, :reverse), (:bits64, :reverse)]))
  expect path.routes().map(route => route.width) == [:bits32, :bits64]
}

test "the last line of the address space can be reached" {
  route = route_at(Wiring.of_processor(:big, [:bits64]), :bits64)
  expect route.locate(u64.max_value()) == Spot { address: u64.max_value() - 7, place: 0 }
}
