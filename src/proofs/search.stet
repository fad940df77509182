// Why the search meets every match once and in order, although it skips dead ends.
part of search

// Whether some choices for this stage and the later ones take the probes where they may end.
spec fn Goal.is_alive(self, stage: Int, tracks: Tracks) -> Bool {
  decreases @stages.size - stage

  candidates = @stages.get(stage) else return @probes.allow(tracks)
  any choice in 0..candidates.size {
    @step(stage, tracks, choice) is some(moved) and @is_alive(stage + 1, moved)
  }
}

proof fn matches_stay_alive(goal: Goal, choices: [Size], count: Int) {
  require goal.is_met_by(choices), 0 <= count <= choices.size
  decreases choices.size - count

  claim goal.after(choices, count) is some(tracks) and goal.is_alive(count, tracks)

  if count < choices.size { matches_stay_alive(goal, choices, count + 1) }
}

// Whether `choices` is a match that the search has gone past, once it has made the choices in
// `trail` and has dealt with the next stage's candidates below `next`.
spec fn Goal.has_passed(self, choices: [Size], trail: [Size], next: Int) -> Bool {
  opaque
  @is_met_by(choices)
    and (precedes(choices, trail)
      or (trail.size < choices.size
        and choices[trail.size] < next
        and every stage in 0..trail.size { choices[stage] == trail[stage] }))
}

proof fn everything_is_passed(goal: Goal) {
  require goal.stages.size > 0

  claim every choices: List<Size> {
    goal.has_passed(choices, [], goal.stages[0].size) == goal.is_met_by(choices)
  } by {
    if goal.is_met_by(choices) { matches_stay_alive(goal, choices, 1) }
  }
}

// Skipping candidates that lead nowhere passes no match.
proof fn skipping(goal: Goal, trail: [Size], tracks: Tracks, from: Int, to: Int) {
  require goal.after(trail, trail.size) == tracks, from <= to
  require every choice in from..to {
    if goal.step(trail.size, tracks, choice) is some(moved) {
      not goal.is_alive(trail.size + 1, moved)
    }
  }

  claim every choices: List<Size> {
    goal.has_passed(choices, trail, to) == goal.has_passed(choices, trail, from)
  } by {
    if goal.is_met_by(choices)
        and trail.size < choices.size
        and every stage in 0..trail.size { choices[stage] == trail[stage] } {
      matches_stay_alive(goal, choices, trail.size + 1)
    }
  }
}

// The matches that begin with `trail + [choice]` come between that choice and the next.
proof fn nesting(goal: Goal, trail: [Size], choice: Size) {
  require trail.size + 1 < goal.stages.size

  claim every choices: List<Size> {
    goal.has_passed(choices, trail + [choice], 0) == goal.has_passed(choices, trail, choice)
  }

  claim every choices: List<Size> {
    goal.has_passed(choices, trail + [choice], goal.stages[trail.size + 1].size)
      == goal.has_passed(choices, trail, choice + 1)
  } by {
    if goal.is_met_by(choices) { matches_stay_alive(goal, choices, trail.size + 2) }
  }
}

// The candidates below this one have been tried or skipped.
spec fn Stage.next_choice(self) -> Int {
  if @options.get(@tried - 1) is some(option) { option.choice + 1 } else { 0 }
}

spec fn Goal.has_options(self, index: Int, options: [Option]) -> Bool {
  opaque
  @stages.get(index) is some(candidates)
    and are_options(options, candidates, @evidence, candidates.size)
}

// None of the first `count` options leads to a match.
spec fn Goal.are_dead(self, index: Int, entered: Tracks, options: [Option], count: Int) -> Bool {
  count <= options.size
    and every at in 0..count { not @is_alive(index + 1, follow(entered, options[at].table)) }
}

// Every stage has its options, and its dead ends really lead to no match.
spec fn Goal.has_stages(self, stages: [Stage]) -> Bool {
  stages.size == @stages.size
    and (every index, stage in stages { @has_options(index, stage.options) })
    and every index, stage in stages {
      every tracks in stage.dead_ends { not @is_alive(index, tracks) }
    }
}

// The stages before `depth` are each in the middle of an option, which leads into the next stage.
spec fn Goal.has_trail(self, stages: [Stage], choices: [Size], depth: Int) -> Bool {
  0 <= depth < stages.size
    and choices.size == stages.size
    and stages[0].entered == @start
    and stages[depth].tried <= stages[depth].options.size
    and every index in 0..depth {
      stage = stages[index]
      0 < stage.tried <= stage.options.size
        and choices[index] == stage.options[stage.tried - 1].choice
        and stages[index + 1].entered == follow(stage.entered, stage.options[stage.tried - 1].table)
    }
}

// A stage on the trail has noted it if any of the options that it has finished leads to a match.
spec fn Goal.notes_matches(self, stages: [Stage], depth: Int) -> Bool {
  every index, stage in stages {
    if index <= depth and not stage.has_match {
      @are_dead(index, stage.entered, stage.options, stage.tried - Int(index < depth))
    }
  }
}

// Each option is a step that can be taken, and no step can be taken between two options.
proof fn options_are_steps(goal: Goal, index: Int, options: [Option], tracks: Tracks, at: Int) {
  require goal.has_options(index, options), 0 <= at <= options.size

  spec from = if at > 0 { options[at - 1].choice + 1 } else { 0 }
  spec to = if at < options.size { options[at].choice } else { goal.stages[index].size }
  claim 0 <= index < goal.stages.size and from <= to
  claim every choice in from..to { goal.step(index, tracks, choice) is none }
  claim if at < options.size {
    goal.step(index, tracks, to) == follow(tracks, options[at].table)
  }
}

proof fn blocked_stage(goal: Goal, stages: [Stage]) {
  require every index, stage in stages { goal.has_options(index, stage.options) }
  require stages.any(stage => stage.options.is_empty())

  claim every choices: List<Size> { not goal.is_met_by(choices) } by {
    if goal.is_met_by(choices)
        and stages.find_where(stage => stage.options.is_empty()) is some(index) {
      matches_stay_alive(goal, choices, index)
    }
  }
}

proof fn trail_leads_here(goal: Goal, stages: [Stage], choices: [Size], depth: Int, count: Int) {
  require goal.has_stages(stages), goal.has_trail(stages, choices, depth), 0 <= count <= depth

  claim goal.after(choices[..depth], count) == stages[count].entered

  if count > 0 { trail_leads_here(goal, stages, choices, depth, count - 1) }
}

proof fn stage_is_finished(goal: Goal, stages: [Stage], choices: [Size], depth: Int) {
  require goal.has_stages(stages), goal.has_trail(stages, choices, depth)
  require goal.notes_matches(stages, depth), stages[depth].tried == stages[depth].options.size

  spec stage = stages[depth]
  claim stage.has_match or not goal.is_alive(depth, stage.entered)
  claim every other: List<Size> {
    goal.has_passed(other, choices[..depth], stage.next_choice())
      == if depth == 0 {
        goal.is_met_by(other)
      } else {
        goal.has_passed(other, choices[..depth - 1], stages[depth - 1].next_choice())
      }
  }

  trail_leads_here(goal, stages, choices, depth, depth)
  options_are_steps(goal, depth, stage.options, stage.entered, stage.tried)
  skipping(goal, choices[..depth], stage.entered, stage.next_choice(), goal.stages[depth].size)
  if depth == 0 {
    everything_is_passed(goal)
  } else {
    nesting(goal, choices[..depth - 1], choices[depth - 1])
  }
}

proof fn option_is_tried(goal: Goal, stages: [Stage], choices: [Size], depth: Int) {
  require goal.has_stages(stages), goal.has_trail(stages, choices, depth)
  require stages[depth].tried < stages[depth].options.size

  spec stage = stages[depth]
  spec trail = choices[..depth]
  spec choice = stage.options[stage.tried].choice
  spec moved = follow(stage.entered, stage.options[stage.tried].table)
  claim if not goal.is_alive(depth + 1, moved) {
    every other: List<Size> {
      goal.has_passed(other, trail, choice + 1)
        == goal.has_passed(other, trail, stage.next_choice())
    }
  }

  claim if depth + 1 < stages.size {
    every other: List<Size> {
      goal.has_passed(other, trail + [choice], 0)
        == goal.has_passed(other, trail, stage.next_choice())
    }
  }

  claim if depth + 1 == stages.size and goal.probes.allow(moved) {
    goal.is_met_by(trail + [choice]) and every other: List<Size> {
      is_passed = goal.has_passed(other, trail, stage.next_choice())
      goal.has_passed(other, trail, choice + 1) == (is_passed or other == trail + [choice])
        and if is_passed { precedes(other, trail + [choice]) }
    }
  }

  trail_leads_here(goal, stages, choices, depth, depth)
  options_are_steps(goal, depth, stage.options, stage.entered, stage.tried)
  skipping(goal, trail, stage.entered, stage.next_choice(), choice)
  if not goal.is_alive(depth + 1, moved) {
    skipping(goal, trail, stage.entered, choice, choice + 1)
  }
}
