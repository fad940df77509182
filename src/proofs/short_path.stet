// Why a short path takes each byte where the whole one does.
part of short_path

// The positions are those of the uncertain stages among the first `count`, in order.
spec fn are_uncertain(positions: [Size], whole: Processor, count: Int) -> Bool {
  count <= whole.stages.size
    and (every at in positions { at < count and whole.stages[at].size > 1 })
    and (every b in 0..positions.size {
      every a in 0..b { positions[a] < positions[b] }
    })
    and every at in 0..count { whole.stages[at].size == 1 or positions.has(at) }
}

// Where the first candidates of the stages in `from..to` take a byte.
spec fn through(whole: Processor, from: Int, to: Int, width: Width, lane: Lane) -> Lane? {
  decreases to - from

  if to <= from { return lane }
  (try whole.stages.get(to - 1))[0].wiring.exit(
    width,
    try through(whole, from, to - 1, width, lane),
  )
}

spec fn takes_run(run: Wiring, whole: Processor, from: Int, to: Int) -> Bool {
  every width: Width {
    every lane: Lane {
      run.exit(width, lane) == through(whole, from, to, width, lane)
    }
  }
}

// Whether `merged` is `own` followed by the stages in `from..to`.
spec fn is_merged(merged: Wiring, own: Wiring, whole: Processor, from: Int, to: Int) -> Bool {
  every width: Width {
    every lane: Lane {
      merged.exit(width, lane)
        == if own.exit(width, lane) is some(exit) {
          through(whole, from, to, width, exit)
        } else {
          none
        }
    }
  }
}

spec fn run_end(whole: Processor, positions: [Size], index: Int) -> Int {
  positions.get(index) else whole.stages.size
}

spec fn are_merged(merged: Candidates, whole: Processor, positions: [Size], index: Int) -> Bool {
  positions.get(index) is some(at)
    and whole.stages.get(at) is some(own)
    and merged.size == own.size
    and every choice, bridge in merged {
      is_merged(
        bridge.wiring,
        own[choice].wiring,
        whole,
        at + 1,
        run_end(whole, positions, index + 1),
      )
    }
}

spec fn is_shortened(short: Processor, whole: Processor, positions: [Size]) -> Bool {
  short.stages.size == positions.size
    and is_merged(short.wiring, whole.wiring, whole, 0, run_end(whole, positions, 0))
    and every index, merged in short.stages { are_merged(merged, whole, positions, index) }
}

spec fn ShortPath.is_expansion(self, all: [Size], choices: [Size]) -> Bool {
  all.size == @whole.stages.size
    and choices.size == @positions.size
    and (every index, at in @positions { all.get(at) == choices[index] })
    and every at, candidates in @whole.stages { candidates.size > 1 or all[at] == 0 }
}

proof fn run_is_traced(
  whole: Processor,
  all: [Size],
  from: Int,
  to: Int,
  width: Width,
  lane: Lane,
) {
  require 0 <= from <= to <= all.size, every at in from..to { all[at] == 0 }
  decreases to - from

  claim whole.trace(all, to, width, lane)
    == if whole.trace(all, from, width, lane) is some(exit) {
      through(whole, from, to, width, exit)
    } else {
      none
    }

  if from < to { run_is_traced(whole, all, from, to - 1, width, lane) }
}

proof fn traces_agree(path: ShortPath, all: [Size], choices: [Size], count: Int) {
  require path.short.is_choice(choices), path.is_expansion(all, choices), 0 <= count <= choices.size

  spec from = if count > 0 { path.positions[count - 1] + 1 } else { 0 }
  spec to = run_end(path.whole, path.positions, count)
  claim every width: Width {
    every lane: Lane {
      path.short.trace(choices, count, width, lane) == path.whole.trace(all, to, width, lane)
    }
  }

  if count > 0 { traces_agree(path, all, choices, count - 1) }
  prove every width: Width {
    every lane: Lane {
      path.short.trace(choices, count, width, lane) == path.whole.trace(all, to, width, lane)
    }
  } by {
    run_is_traced(path.whole, all, from, to, width, lane)
  }
}
