import ./steps { Step }

fn verdict_on(paths: [Wiring]) -> Verdict {
  var matches = Matches.new()
  for path in paths { matches.add(() => path) }
  matches.verdict
}

fn path_of(width: Width, step: Step) -> Wiring {
  var path = Wiring.of_processor(:little, [:bits8])
  path.allow(width, step.at(width))
  path
}

test "the verdict gives the first difference among the matches" {
  plain = path_of(:bits16, :straight)
  crossed = path_of(:bits16, :swap_address_bits(2, 3))
  expect verdict_on([]) == :no_match
  expect verdict_on([plain]) == :one_match
  expect verdict_on([plain, path_of(:bits16, :xor(0))]) == :all_alike
  expect verdict_on([plain, plain, crossed, plain]) == :differ_in_load(:bits16, 4)
  expect verdict_on([plain, path_of(:bits32, :straight)]) == :differ_in_width(:bits16)
}
