// Finds every choice of candidate bridges that explains a capture.
//
// It follows the bytes that the capture says something about through one stage at a time, for all
// widths at once, so choices that begin alike share that work. Common bridges only flip lane
// numbers, so many beginnings leave the bytes in the same places. Where one of those has led to no
// match, the others are skipped.
import ./capture { Capture, Evidence, LaneSet, any_lane, has_lane }
import ./description { Candidates, Processor }
import ./lanes { Lane, line_size }
import ./steps { Width }
import ./wiring { Wiring }

part proofs/tracks, proofs/search

// The lanes of the four widths are numbered in one row, so that one table can move them all.
const track_count = 4 * line_size

type Track = u8 where it < track_count
type Tracks = [Track; track_count]

// Bridges that only flip lane numbers can arrange four widths in at most this many ways. With other
// bridges there may be more, and the search then takes longer rather than more memory.
const dead_ends_per_stage = line_size * line_size * line_size * line_size

// Whether the bridges with these positions among their stages' candidates fit the evidence.
pub spec fn is_match(processor: Processor, evidence: Evidence, choices: [Size]) -> Bool {
  processor.is_choice(choices) and every width: Width {
    if evidence.by_width[Int(width)] is some(sources) {
      every lane: Lane {
        processor.trace(choices, choices.size, width, lane) is some(exit)
          and has_lane(sources[lane], exit)
      }
    }
  }
}

// A match is a choice whose path would give each load of the capture the value that it had.
pub proof fn matches_explain_loads(captured: Capture, choices: [Size]) {
  require captured.processor.is_choice(choices)

  claim if captured.processor.path_with(choices) returns path {
    is_match(captured.processor, captured.evidence, choices)
      == every load in captured.loads { load.is_explained_by(path) }
  }
}

// Whether `a` has the earlier candidate at the first stage where the two differ.
pub spec fn precedes(a: [Size], b: [Size]) -> Bool {
  any stage in 0..min(a.size, b.size) {
    a[stage] < b[stage] and every earlier in 0..stage { a[earlier] == b[earlier] }
  }
}

// Calls `found` with the candidate at each stage, for each match, in the order of the description.
pub fn each_match<E>(
  processor: Processor,
  evidence: Evidence,
  found: fn([Size]) fails E,
  max_dead_ends: Size = dead_ends_per_stage,
) {
  // It lists only matches, each after those that precede it and so only once, and it lists them
  // all.
  claim before announce(choices, _) { is_match(processor, evidence, choices) }
  claim before announce(choices, _) {
    every announce(earlier, _) returned _ { precedes(earlier, choices) }
  }

  claim if succeeds {
    every choices: List<Size> {
      if is_match(processor, evidence, choices) { announce(choices) called }
    }
  }

  probes = Probes.of(evidence)
  spec goal = goal_of(processor, evidence, probes)
  prove every choices: List<Size> {
    is_match(processor, evidence, choices)
      == (evidence.is_carried_by(processor.wiring) and goal.is_met_by(choices))
  } by {
    goal_is_to_match(processor, evidence, probes, choices)
  }

  if not evidence.is_carried_by(processor.wiring) { return }
  start = follow(probes.starts, table_of(processor.wiring))
  if processor.stages.is_empty() {
    if probes.accept(start) { announce([], found) }
    return
  }

  var stages = processor.stages.map(candidates => Stage.of(candidates, evidence))
  if stages.any(stage => stage.options.is_empty()) {
    proof blocked_stage(goal, stages)
    return
  }

  var choices = List.filled(stages.size, Size(0)), depth = 0
  stages[0].enter(start)
  loop {
    invariant goal.has_stages(stages)
    invariant goal.has_trail(stages, choices, depth)
    invariant goal.notes_matches(stages, depth)
    invariant every other: List<Size> {
      (announce(other) called)
        == goal.has_passed(other, choices[..depth], stages[depth].next_choice())
    }

    proof if stages[depth].tried == stages[depth].options.size {
      stage_is_finished(goal, stages, choices, depth)
    } else {
      option_is_tried(goal, stages, choices, depth)
    }

    edit stage = stages[depth]
    if stage.tried == stage.options.size {
      if depth == 0 { return }
      has_match = stage.has_match
      if not has_match and stage.dead_ends.size < max_dead_ends {
        stage.dead_ends.add(stage.entered)
      }

      depth -= 1
      if has_match { stages[depth].has_match = true }
      continue
    }

    choices[depth] = stage.options[stage.tried].choice
    moved = follow(stage.entered, stage.options[stage.tried].table)
    stage.tried += 1
    if depth == choices.size - 1 {
      if probes.accept(moved) {
        stage.has_match = true
        announce(choices, found)
      }
    } else if not stages[depth + 1].dead_ends.has(moved) {
      depth += 1
      stages[depth].enter(moved)
    }
  }
}

// Every call of `found` goes through here, since a claim can't name a parameter's calls.
fn announce<E>(choices: [Size], found: fn([Size]) fails E) { found(choices) }

// The bytes to follow: the track that each starts on, and the lanes of memory where it may end.
data Probes { starts: Tracks, ends: [LaneSet; track_count] }

fn Probes.of(evidence: Evidence) -> Probes {
  claim result.stand_for(evidence)

  var known = List<(Track, LaneSet)>()
  for width_index, entry in evidence.by_width {
    sources = entry else continue
    for lane, ends in sources {
      invariant are_known(known, evidence, width_index * line_size + lane)

      if ends != any_lane { known.push((Track(width_index * line_size + lane), ends)) }
    }
  }

  // Spare room holds copies of a probe, so that bytes which don't matter can't tell two states
  // apart.
  known.grow_to(track_count, known.first() else (0, any_lane))
  var probes = Probes { starts: [0; track_count], ends: [any_lane; track_count] }
  for at, (start, ends) in known {
    probes.starts[at] = start
    probes.ends[at] = ends
  }

  probes
}

fn Probes.accept(self, tracks: Tracks) -> Bool {
  claim result == @allow(tracks)

  for at in 0..track_count {
    if (@ends[at] >> (tracks[at] % line_size)) & 1 == 0 { return false }
  }

  true
}

// A candidate's position among those of its stage, and where it takes each track.
data Option { choice: Size, table: Tracks }

data Stage {
  options: List<Option>,
  dead_ends: Set<Tracks> = Set(),      // ways to enter this stage that led to no match
  entered: Tracks = [0; track_count],  // where the probes are on the way in, this time
  tried: Size = 0,                     // how many options have been tried since then
  has_match: Bool = false,             // whether any of those led to a match
}

fn Stage.of(candidates: Candidates, evidence: Evidence) -> Stage {
  claim are_options(result.options, candidates, evidence, candidates.size)
    and result.dead_ends.is_empty()

  var options = List<Option>()
  for choice, bridge in candidates {
    if evidence.is_carried_by(bridge.wiring) {
      options.push(Option { choice, table: table_of(bridge.wiring) })
    }
  }

  Stage { options }
}

fn Stage.enter(edit self, tracks: Tracks) {
  @entered = tracks
  @tried = 0
  @has_match = false
}

// The tracks of a width that isn't allowed stay where they are. No probe that matters is on them.
fn table_of(wiring: Wiring) -> Tracks {
  claim never panics
  claim every width: Width {
    every lane: Lane {
      if wiring.exit(width, lane) is some(exit) {
        result[track_of(width, lane)] == track_of(width, exit)
      }
    }
  }

  var table: Tracks = [0; track_count]
  for track in 0..track_count {
    lane = track % line_size
    lanes = wiring.at(Width.all[track / line_size])
    table[track] =
      Track(if lanes is some(moves) { track - lane + moves.forward[lane] } else { track })
  }

  table
}

simd fn follow(tracks: Tracks, table: Tracks) -> Tracks {
  claim every at in 0..track_count { result[at] == table[tracks[at]] }

  var moved = tracks
  for at in 0..track_count { moved[at] = table[tracks[at]] }
  moved
}
