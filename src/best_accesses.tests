// A slow model of the best accesses, which the tests of planner and transfer compare their plans
// with. It uses none of their code.
import ./steps { Place, Step, Width }
import ./wiring { Spot, Wiring }

// Lower is better. Scores add up part by part, and are compared in the order of their parts.
pub type Score = (Int, Int)

pub fn total(scores: [Score]) -> Score {
  (scores.sum(score => score.0), scores.sum(score => score.1))
}

// The cells that an access touches, found from the path alone.
pub fn touched(path: Wiring, width: Width, address: u64) -> List<u64> {
  route = path.route(width) else panic("the path doesn't allow the width")
  List.filled_by(width.bytes, place => route.reach(Spot { address, place: Place(place) }))
}

// Returns the best score of any set of aligned accesses that carries all of the cells, which have
// to lie in the first two lines. Accesses may overlap. `score` is given the cells that one touches.
pub fn best_possible(path: Wiring, cells: [u64], score: fn([u64]) -> Score) -> Score {
  // For each set of the cells, the best way so far to carry just those.
  var best = List<Score?>()
  best.grow_to(1 << cells.size, none)
  best[0] = (0, 0)
  for route in path.routes() {
    for address in 0..32 by route.width.bytes {
      reached = touched(path, route.width, u64(address))
      var carried = 0
      for index, cell in cells {
        if reached.has(cell) { carried |= 1 << index }
      }

      if carried == 0 { continue }
      (first, second) = score(reached)
      for set in 0..best.size {
        so_far = best[set] else continue
        sum = (so_far.0 + first, so_far.1 + second)
        if best[set | carried] is some(known) and known <= sum { continue }
        best[set | carried] = sum
      }
    }
  }

  best[best.size - 1] else panic("any one width reaches every byte")
}

// A big-endian processor with each possible set of widths.
pub fn paths_with_any_widths() -> List<Wiring> {
  var paths = List<Wiring>()
  for allowed in 1..16 {
    widths = Width.all.filter(width => (allowed >> Int(width)) & 1 == 1)
    paths.push(Wiring.of_processor(:big, widths))
  }

  paths
}

// Makes a path from the rules whose steps fit their widths, or returns none if none does.
pub fn path_of(rules: [(Width, Step)]) -> Wiring? {
  var path = Wiring.new()
  for (width, step) in rules {
    path.allow(width, step.at(width) catch _ { continue })
  }

  if path.routes().is_empty() { none } else { path }
}
