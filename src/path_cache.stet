// A faster Processor.path_with, for one match after another. Each mostly begins like the one before
// it, so only the stages from the first change are composed again.
import ./description { Processor }
import ./lanes { Lane }
import ./steps { Width }
import ./wiring { Wiring }

pub type PathCache {
  pub readonly processor: Processor,
  choices: List<Size> = [],  // the previous ones
  prefixes: List<Wiring>,    // the path as far as each of those, and then through them all
}
  claim @prefixes.size == @choices.size + 1
  claim every count, prefix in @prefixes { is_prefix(prefix, @processor, @choices, count) }

// Whether this is the path through the processor's first `count` bridges.
spec fn is_prefix(path: Wiring, processor: Processor, choices: [Size], count: Int) -> Bool {
  every width: Width {
    every lane: Lane {
      path.exit(width, lane) == processor.trace(choices, count, width, lane)
    }
  }
}

pub fn PathCache.of(processor: Processor) -> PathCache {
  claim result.processor == processor

  PathCache { processor, prefixes: [processor.wiring] }
}

pub fn PathCache.path_with(edit self, choices: [Size]) -> Wiring {
  require choices.size == @processor.stages.size

  claim @processor == old @processor and @processor.has_path(choices, result)

  var same = 0
  while same < @choices.size and @choices[same] == choices[same] { same += 1 }
  @choices.truncate(same)
  @prefixes.truncate(same + 1)
  for stage in same..choices.size {
    @choices.push(choices[stage])
    @prefixes.push(@prefixes[stage].then(@processor.stages[stage][choices[stage]].wiring))
  }

  @prefixes[choices.size]
}
