// Finds every choice of candidate bridges that explains a capture.
//
// It follows the bytes that the capture says something about through one stage at a time, for all
// widths at once, so choices that begin alike share that work. Common bridges only flip lane
// numbers, so many beginnings leave the bytes in the same places. Where one of those has led to no
// match, the others are skipped.
import ./capture { Evidence, LaneSet, any_lane }
import ./description { Candidates, Processor }
import ./lanes { line_size }
import ./wiring { Wiring }

// The lanes of the four widths are numbered in one row, so that one table can move them all.
const track_count = 4 * line_size

type Track = u8 where it < track_count
type Tracks = [Track; track_count]

// Bridges that only flip lane numbers can arrange four widths in at most this many ways. With other
// bridges there may be more, and the search then takes longer rather than more memory.
const dead_ends_per_stage = line_size * line_size * line_size * line_size

// Calls `found` with the candidate at each stage, for each match, in the order of the description.
pub fn each_match<E>(
  processor: Processor,
  evidence: Evidence,
  found: fn([Size]) fails E,
  max_dead_ends: Size = dead_ends_per_stage,
) {
  if not evidence.is_carried_by(processor.wiring) { return }
  probes = Probes.of(evidence)
  start = follow(probes.starts, table_of(processor.wiring))
  if processor.stages.is_empty() {
    if probes.accept(start) { found([]) }
    return
  }

  var stages = processor.stages.map(candidates => Stage.of(candidates, evidence))
  if stages.any(stage => stage.options.is_empty()) { return }
  var choices = List.filled(stages.size, Size(0)), depth = 0
  stages[0].enter(start)
  loop {
    edit stage = stages[depth]
    if stage.tried == stage.options.size {
      if depth == 0 { return }
      has_match = stage.has_match
      if not has_match and stage.dead_ends.size < max_dead_ends {
        stage.dead_ends.add(stage.entered)
      }

      depth -= 1
      if has_match { stages[depth].has_match = true }
      continue
    }

    choices[depth] = stage.options[stage.tried].choice
    moved = follow(stage.entered, stage.options[stage.tried].table)
    stage.tried += 1
    if depth == choices.size - 1 {
      if probes.accept(moved) {
        stage.has_match = true
        found(choices)
      }
    } else if not stages[depth + 1].dead_ends.has(moved) {
      depth += 1
      stages[depth].enter(moved)
    }
  }
}

// The bytes to follow: the track that each starts on, and the lanes of memory where it may end.
data Probes { starts: Tracks, ends: [LaneSet; track_count] }

fn Probes.of(evidence: Evidence) -> Probes {
  var known = List<(Track, LaneSet)>()
  for width_index, entry in evidence.by_width {
    sources = entry else continue
    for lane, ends in sources {
      if ends != any_lane { known.push((Track(width_index * line_size + lane), ends)) }
    }
  }

  // Spare room holds copies of a probe, so that bytes which don't matter can't tell two states
  // apart.
  known.grow_to(track_count, known.first() else (0, any_lane))
  var probes = Probes { starts: [0; track_count], ends: [any_lane; track_count] }
  for at, (start, ends) in known {
    probes.starts[at] = start
    probes.ends[at] = ends
  }

  probes
}

fn Probes.accept(self, tracks: Tracks) -> Bool {
  for at in 0..track_count {
    if (@ends[at] >> (tracks[at] % line_size)) & 1 == 0 { return false }
  }

  true
}

// A candidate's position among those of its stage, and where it takes each track.
data Option { choice: Size, table: Tracks }

data Stage {
  options: List<Option>,
  dead_ends: Set<Tracks> = Set(),      // ways to enter this stage that led to no match
  entered: Tracks = [0; track_count],  // where the probes are on the way in, this time
  tried: Size = 0,                     // how many options have been tried since then
  has_match: Bool = false,             // whether any of those led to a match
}

fn Stage.of(candidates: Candidates, evidence: Evidence) -> Stage {
  var options = List<Option>()
  for choice, bridge in candidates {
    if evidence.is_carried_by(bridge.wiring) {
      options.push(Option { choice, table: table_of(bridge.wiring) })
    }
  }

  Stage { options }
}

fn Stage.enter(edit self, tracks: Tracks) {
  @entered = tracks
  @tried = 0
  @has_match = false
}

// The tracks of a width that isn't allowed stay where they are. No probe that matters is on them.
fn table_of(wiring: Wiring) -> Tracks {
  var table: Tracks = [0; track_count]
  for track in 0..track_count { table[track] = Track(track) }
  for route in wiring.routes() {
    first = Int(route.width) * line_size
    for lane, to in route.lanes.forward { table[first + lane] = Track(first + to) }
  }

  table
}

simd fn follow(tracks: Tracks, table: Tracks) -> Tracks {
  claim every at in 0..track_count { result[at] == table[tracks[at]] }

  var moved = tracks
  for at in 0..track_count { moved[at] = table[tracks[at]] }
  moved
}
