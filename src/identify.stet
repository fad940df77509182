// Joins the steps that identify a wiring, once `capture` has turned the loads into evidence:
//
// 1. `short_path` merges the known bridges away, which leaves only the uncertain stages.
// 2. `search` finds each choice of their candidates that fits the evidence.
// 3. `path_cache` composes that choice's whole path, since the search only follows captured bytes.
// 4. `ambiguity` compares those paths, to find what would tell them apart.
import ./ambiguity { Matches, Verdict }
import ./capture { Capture }
import ./path_cache { PathCache }
import ./search
import ./short_path { ShortPath }

// Calls `found` for each wiring that explains the capture, with its candidate at each of the
// processor's stages, including the known ones. Then returns how those wirings compare.
pub fn each_wiring<E>(captured: Capture, found: fn([Size]) fails E) -> Verdict {
  path = ShortPath.of(captured.processor)
  var matches = Matches.new(), cache = PathCache.of(path.short)
  search.each_match(path.short, captured.evidence, choices => {
    matches.add(cache.path_with(choices))
    found(path.expand(choices))
  })

  matches.verdict()
}
