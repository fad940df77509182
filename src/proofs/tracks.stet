// Why following the probes along their tracks tells whether a choice of bridges is a match.
part of search

spec fn track_of(width: Width, lane: Int) -> Int { Int(width) * line_size + lane }

// The lanes of memory where the evidence lets a track end.
spec fn ends_of(evidence: Evidence, track: Int) -> LaneSet {
  require 0 <= track < track_count

  if evidence.by_width[track / line_size] is some(sources) {
    sources[track % line_size]
  } else {
    any_lane
  }
}

// The list has just the tracks below `count` that the evidence says something about.
spec fn are_known(known: [(Track, LaneSet)], evidence: Evidence, count: Int) -> Bool {
  known.size <= count <= track_count
    and (every probe in known {
      probe.1 == ends_of(evidence, probe.0) and probe.1 != any_lane
    })
    and every track in 0..count {
      ends_of(evidence, track) == any_lane or any probe in known { probe.0 == track }
    }
}

spec fn Probes.stand_for(self, evidence: Evidence) -> Bool {
  (every at in 0..track_count {
    @ends[at] == any_lane or @ends[at] == ends_of(evidence, @starts[at])
  })
    and every track in 0..track_count {
      ends_of(evidence, track) == any_lane or any at in 0..track_count {
        @starts[at] == track and @ends[at] == ends_of(evidence, track)
      }
    }
}

spec fn Probes.allow(self, tracks: Tracks) -> Bool {
  every at in 0..track_count { has_lane(@ends[at], tracks[at] % line_size) }
}

// The options are the candidates below `count` that carry the evidence, in order.
spec fn are_options(
  options: [Option],
  candidates: Candidates,
  evidence: Evidence,
  count: Int,
) -> Bool {
  count <= candidates.size
    and (every option in options {
      option.choice < count
        and evidence.is_carried_by(candidates[option.choice].wiring)
        and option.table == table_of(candidates[option.choice].wiring)
    })
    and (every b in 0..options.size {
      every a in 0..b { options[a].choice < options[b].choice }
    })
    and every choice in 0..count {
      if evidence.is_carried_by(candidates[choice].wiring) {
        any option in options { option.choice == choice }
      }
    }
}

// What the search is after, in terms of tracks.
spec data Goal { stages: List<Candidates>, evidence: Evidence, probes: Probes, start: Tracks }

spec fn goal_of(processor: Processor, evidence: Evidence, probes: Probes) -> Goal {
  Goal {
    stages: processor.stages,
    evidence,
    probes,
    start: follow(probes.starts, table_of(processor.wiring)),
  }
}

// Where one candidate of a stage takes the probes, or none if it can't have been on the path.
spec fn Goal.step(self, stage: Int, tracks: Tracks, choice: Int) -> Tracks? {
  bridge = try (try @stages.get(stage)).get(choice)
  if @evidence.is_carried_by(bridge.wiring) {
    follow(tracks, table_of(bridge.wiring))
  } else {
    none
  }
}

// Where the first `count` choices take the probes.
spec fn Goal.after(self, choices: [Size], count: Int) -> Tracks? {
  if count <= 0 { return @start }
  @step(count - 1, try @after(choices, count - 1), try choices.get(count - 1))
}

spec fn Goal.is_met_by(self, choices: [Size]) -> Bool {
  choices.size == @stages.size
    and @after(choices, choices.size) is some(tracks)
    and @probes.allow(tracks)
}

// Each probe is where the byte that it stands for would be.
proof fn probes_follow_bytes(
  processor: Processor,
  evidence: Evidence,
  probes: Probes,
  choices: [Size],
  count: Int,
  width: Width,
  lane: Lane,
) {
  require evidence.is_carried_by(processor.wiring),
    evidence.by_width[Int(width)] is not none,
    count >= 0

  claim if goal_of(processor, evidence, probes).after(choices, count) is some(tracks) {
    processor.trace(choices, count, width, lane) is some(exit) and every at in 0..track_count {
      if probes.starts[at] == track_of(width, lane) { tracks[at] == track_of(width, exit) }
    }
  }

  if count > 0 {
    probes_follow_bytes(processor, evidence, probes, choices, count - 1, width, lane)
  } else {
    prove processor.wiring.allows(width)
  }
}

// The probes get through just if every bridge exists and every width that was used gets through.
proof fn probes_get_through(
  processor: Processor,
  evidence: Evidence,
  probes: Probes,
  choices: [Size],
  count: Int,
) {
  require 0 <= count <= choices.size, choices.size == processor.stages.size

  spec after = goal_of(processor, evidence, probes).after(choices, count)
  claim if after is not none {
    every stage in 0..count { choices[stage] < processor.stages[stage].size }
  }

  claim if every width: Width {
    evidence.by_width[Int(width)] is none or processor.trace(choices, count, width, 0) is not none
  } {
    evidence.is_carried_by(processor.wiring)
      and if processor.is_choice(choices) { after is not none }
  }

  if count > 0 {
    probes_get_through(processor, evidence, probes, choices, count - 1)
  }
}

proof fn goal_is_to_match(
  processor: Processor,
  evidence: Evidence,
  probes: Probes,
  choices: [Size],
) {
  require probes.stand_for(evidence)

  spec goal = goal_of(processor, evidence, probes)
  claim is_match(processor, evidence, choices)
    == (evidence.is_carried_by(processor.wiring) and goal.is_met_by(choices))

  if choices.size != processor.stages.size { return }
  probes_get_through(processor, evidence, probes, choices, choices.size)
  if evidence.is_carried_by(processor.wiring)
      and goal.after(choices, choices.size) is some(tracks) {
    if is_match(processor, evidence, choices) {
      match_is_allowed(processor, evidence, probes, choices, tracks)
    }

    if probes.allow(tracks) {
      prove every width: Width {
        if evidence.by_width[Int(width)] is some(sources) {
          every lane: Lane {
            processor.trace(choices, choices.size, width, lane) is some(exit)
              and has_lane(sources[lane], exit)
          }
        }
      } by {
        prove every lane: Lane {
          processor.trace(choices, choices.size, width, lane) is some(exit)
            and has_lane(ends_of(evidence, track_of(width, lane)), exit)
        } by {
          allowed_byte_fits(processor, evidence, probes, choices, tracks, width, lane)
        }
      }
    }
  }
}

proof fn match_is_allowed(
  processor: Processor,
  evidence: Evidence,
  probes: Probes,
  choices: [Size],
  tracks: Tracks,
) {
  require probes.stand_for(evidence), evidence.is_carried_by(processor.wiring)
  require goal_of(processor, evidence, probes).after(choices, choices.size) == tracks
  require is_match(processor, evidence, choices)

  claim probes.allow(tracks)

  prove every at in 0..track_count {
    has_lane(ends_of(evidence, probes.starts[at]), tracks[at] % line_size)
  } by {
    width = Width.all[probes.starts[at] / line_size]
    lane = Lane(probes.starts[at] % line_size)
    if evidence.by_width[Int(width)] is not none {
      probes_follow_bytes(processor, evidence, probes, choices, choices.size, width, lane)
    }
  }
}

proof fn allowed_byte_fits(
  processor: Processor,
  evidence: Evidence,
  probes: Probes,
  choices: [Size],
  tracks: Tracks,
  width: Width,
  lane: Lane,
) {
  require probes.stand_for(evidence), evidence.is_carried_by(processor.wiring)
  require goal_of(processor, evidence, probes).after(choices, choices.size) == tracks
  require probes.allow(tracks), evidence.by_width[Int(width)] is not none

  claim processor.trace(choices, choices.size, width, lane) is some(exit)
    and has_lane(ends_of(evidence, track_of(width, lane)), exit)

  probes_follow_bytes(processor, evidence, probes, choices, choices.size, width, lane)
}
