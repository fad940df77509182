// Leaves only the uncertain stages on a path, so that known bridges cost the search nothing.
import ./capture { Evidence }
import ./description { Bridge, Candidates, Processor }
import ./lanes { Lane }
import ./search { is_match, precedes }
import ./steps { Width }
import ./wiring { Wiring }

part proofs/short_path

// `short` is like `whole`, but each run of known bridges is merged into what comes before it, which
// is the processor or each candidate of an uncertain stage.
pub type ShortPath {
  pub readonly whole: Processor,
  pub readonly short: Processor,
  positions: List<Size>,  // of the uncertain stages in `whole`
}
  claim every candidates in @short.stages { candidates.size > 1 }
  claim are_uncertain(@positions, @whole, @whole.stages.size)
  claim is_shortened(@short, @whole, @positions)

pub fn ShortPath.of(whole: Processor) -> ShortPath {
  claim result.whole == whole

  var positions = List<Size>()
  for at, candidates in whole.stages {
    invariant are_uncertain(positions, whole, at)

    if candidates.size > 1 { positions.push(at) }
  }

  var stages = List<Candidates>()
  for index, at in positions {
    invariant stages.size == index
      and every done, merged in stages { are_merged(merged, whole, positions, done) }

    known = known_run(whole, at + 1, positions.get(index + 1) else whole.stages.size)
    stages.push(whole.stages[at].map(each => Bridge { ..each, wiring: each.wiring.then(known) }))
  }

  wiring = whole.wiring.then(known_run(whole, 0, positions.first() else whole.stages.size))
  short = Processor { name: whole.name, line_number: whole.line_number, wiring, stages }
  ShortPath { whole, short, positions }
}

// Composes the known bridges of the stages in `from..to`. It leaves out what comes before them, so
// that one run can be joined to each candidate of a stage.
fn known_run(whole: Processor, from: Size, to: Size) -> Wiring {
  require from <= to <= whole.stages.size

  claim takes_run(result, whole, from, to)

  var run = Wiring.straight()
  for at in from..to { run = run.then(whole.stages[at][0].wiring) }

  run
}

// Returns the choices on the whole path that those on the short one stand for.
pub fn ShortPath.expand(self, choices: [Size]) -> List<Size> {
  require choices.size == @short.stages.size

  claim @is_expansion(result, choices)

  var all = List.filled(@whole.stages.size, Size(0))
  for index, at in @positions { all[at] = choices[index] }

  all
}

// A short choice is a match exactly when its expansion is.
pub proof fn same_matches(path: ShortPath, evidence: Evidence, choices: [Size]) {
  require path.short.is_choice(choices)

  claim if path.expand(choices) returns all {
    is_match(path.short, evidence, choices) == is_match(path.whole, evidence, all)
      and every width: Width {
        every lane: Lane {
          path.short.trace(choices, choices.size, width, lane)
            == path.whole.trace(all, all.size, width, lane)
        }
      }
  }

  if path.expand(choices) returns all { traces_agree(path, all, choices, choices.size) }
}

// Every choice on the whole path is the expansion of a short one.
pub proof fn none_is_lost(path: ShortPath, all: [Size]) {
  require path.whole.is_choice(all)

  spec choices = path.positions.map(at => all[at])
  claim path.short.is_choice(choices)
  claim if path.expand(choices) returns expanded { expanded == all }
}

// Expanding keeps the order, and so never makes two choices the same.
pub proof fn order_is_kept(path: ShortPath, a: [Size], b: [Size]) {
  require path.short.is_choice(a), path.short.is_choice(b), precedes(a, b)

  claim if path.expand(a) returns all_a and path.expand(b) returns all_b { precedes(all_a, all_b) }
}
