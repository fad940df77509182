import ./steps { Step }

fn verdict_on(paths: [Wiring]) -> Verdict {
  var matches = Matches.new()
  for path in paths { matches.add(path) }
  matches.verdict()
}

fn path_of(width: Width, step: Step) -> Wiring {
  var path = Wiring.of_processor(:little, [:bits8])
  path.allow(width, step.at(width))
  path
}

test "the verdict gives the first difference among the matches" {
  plain = path_of(:bits16, :straight)
  crossed = path_of(:bits16, :swap_address_bits(2, 3))
  expect verdict_on([]) == :no_match
  expect verdict_on([plain]) == :one_match
  expect verdict_on([plain, path_of(:bits16, :xor(0))]) == :all_alike
  expect verdict_on([plain, plain, crossed, plain]) == :differ(:in_load(:bits16, 4))
  expect verdict_on([plain, path_of(:bits32, :straight)]) == :differ(:in_width(:bits16))
}

test "a later match can make a load useless, or supply one that helps" {
  plain = Wiring.of_processor(:little, [:bits16, :bits32])
  swapped = Wiring.of_processor(:big, [:bits16, :bits32])
  wide_only = Wiring.of_processor(:little, [:bits32])
  expect verdict_on([plain, swapped]) == :differ(:in_load(:bits16, 0))
  expect verdict_on([plain, swapped, wide_only]) == :differ(:in_load(:bits32, 0))
  expect verdict_on([plain, wide_only]) == :differ(:in_width(:bits16))
  expect verdict_on([plain, wide_only, plain, swapped]) == :differ(:in_load(:bits32, 0))
}

test "a first difference that every match can show stays, even if a narrower load would do" {
  var crossed = path_of(:bits16, :straight)
  crossed.allow(:bits8, Step.xor(1).at(:bits8))
  expect verdict_on([path_of(:bits16, :straight), path_of(:bits16, :reverse), crossed])
    == :differ(:in_load(:bits16, 0))
}
