import random
import ./description { Bridge }
import ./steps { Step, Width }

fn matches(processor: Processor, evidence: Evidence, max_dead_ends: Size) -> List<List<Size>> {
  var found = List<List<Size>>()
  each_match(processor, evidence, choices => found.push(choices), max_dead_ends)
  found
}

// The plain version composes every path in full, and then looks at each lane.
fn plain_matches(processor: Processor, evidence: Evidence) -> List<List<Size>> {
  var every_choice: List<List<Size>> = [[]]
  for candidates in processor.stages {
    every_choice =
      every_choice.flat_map(start => List.filled_by(candidates.size, at => start + [at]))
  }

  every_choice.filter(choices => explains(processor.path_with(choices), evidence))
}

fn explains(path: Wiring, evidence: Evidence) -> Bool {
  for width in Width.all {
    sources = evidence.by_width[Int(width)] else continue
    lanes = path.at(width) else return false
    for lane in 0..line_size {
      if (sources[lane] >> lanes.forward[lane]) & 1 == 0 { return false }
    }
  }

  true
}

// There are few steps, so that different choices often have the same effect.
fn random_bridge(edit rng: random.Rng) -> Bridge {
  steps: List<Step> = [:straight, :reverse, :xor(8), :order([1, 2, 3, 0]), :swap_address_bits(0, 3)]
  var wiring = Wiring.new()
  for width in Width.all {
    if rng.below(12) == 0 { continue }
    step = steps[rng.below(steps.size)]
    wiring.allow(width, step.at(width) catch _ { Step.straight.at(width) })
  }

  Bridge { name: "bridge", wiring }
}

// Shows some lanes of a path, with stray lanes mixed in as a pattern that repeats bytes would give.
fn random_evidence(path: Wiring, edit rng: random.Rng) -> Evidence {
  var evidence = Evidence {}
  for route in path.routes() {
    if rng.below(2) == 0 { continue }
    var sources = [any_lane; line_size]
    for _ in 0..rng.below(20) {
      lane = rng.below(line_size)
      sources[lane] = (u16(1) << route.lanes.forward[lane]) | (u16(1) << rng.below(line_size))
    }

    evidence.by_width[Int(route.width)] = sources
  }

  evidence
}

test "the search lists what trying every path lists, however little it may remember" {
  for seed in 0..1000 {
    var rng = random.new(seed)
    processor = Processor {
      name: "p",
      line_number: 1,
      wiring: Wiring.of_processor(if seed % 2 == 0 { :little } else { :big }, Width.all),
      stages: List.filled_by(
        rng.below(6),
        _ => Candidates(List.filled_by(1 + rng.below(4), _ => random_bridge(edit rng))),
      ),
    }

    truth = processor.stages.map(candidates => Size(rng.below(candidates.size)))
    evidence = random_evidence(processor.path_with(truth), edit rng)
    expected = plain_matches(processor, evidence)
    expect expected.has(truth)
    for max_dead_ends in [0, 2, dead_ends_per_stage] {
      expect matches(processor, evidence, max_dead_ends) == expected
    }
  }
}

test "a trillion choices that can't match are ruled out at once" {
  unit = description.parse("""
    bridge a
      8: xor 1
    bridge b
      8: xor 2
    processor p big widths 8 via{" a|b".repeat(40)}
    """)
  var sources = [any_lane; line_size]
  sources[0] = 1 << 4
  evidence = Evidence { by_width: [sources, none, none, none] }
  expect matches(unit.processors["p"], evidence, dead_ends_per_stage).is_empty()
}
