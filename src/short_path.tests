import ./description

fn path_via(stages: Str) -> ShortPath {
  unit = description.parse("""
    bridge turn
      8: xor 1
      32: order 1 2 3 0
    bridge mirror
      8 32: reverse
    bridge wide
      32: swap-address-bits 2 3
    processor p big widths 8 32 via {stages}
    """)
  ShortPath.of(unit.processors["p"])
}

test "known bridges are merged in order, wherever they are" {
  path = path_via("turn mirror turn|wide mirror turn turn|mirror turn|mirror|wide turn mirror")
  (a, b, c) = (Size(each(0..2)), Size(each(0..2)), Size(each(0..3)))
  expect path.expand([a, b, c]) == [0, 0, a, 0, 0, b, c, 0, 0]
  expect path.short.path_with([a, b, c]) == path.whole.path_with(path.expand([a, b, c]))
}

test "a path whose bridges are all known has no stages left" {
  path = path_via("turn wide mirror")
  expect path.expand([]) == [0, 0, 0]
  expect path.short.stages.is_empty() and path.short.wiring == path.whole.path()
}
