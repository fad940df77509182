// Works out what to tell the engineer when several wirings explain a capture.
import ./lanes { Lane, line_size }
import ./steps { Width }
import ./wiring { Wiring }

pub type Verdict = no_match | one_match | all_alike | differ(Difference)

// A way to tell some of the matches apart.
pub type Difference =
  | in_width(Width)      // only some of them allow it
  | in_load(Width, Int)  // the load's offset in its line

// How all of the matches compare at one width.
type Finding =
  | alike
  | told_apart(Int)  // by the load at this offset
  | lacked           // by at least one of them

// What's known of the matches so far. There can be millions, so their paths aren't kept.
//
// The advice is usually `first_difference`, which is between just two matches. But that may name a
// width that some match lacks, and then the board may lack it too. So `by_width` covers all of the
// matches, to find a load that the board is sure to have. It can't stand in for `first_difference`,
// since it doesn't know which difference came first.
pub type Matches {
  first: Wiring? = none,
  are_several: Bool = false,
  first_difference: Difference? = none,  // between the first match and the next that's unlike it
  by_width: [Finding; 4] = [:alike; 4],
  pub readonly listed: ProofOnly<List<Wiring>> = proof_only([]),
}
  claim @first == @listed.first() and @are_several == (@listed.size > 1)
  claim match @first_difference {
    some(difference) => is_among(difference, @listed)
    none => are_all_alike(@listed)
  }
  claim every width: Width { is_found_in(@by_width[Int(width)], width, @listed) }

pub fn Matches.new() -> Matches {
  claim result.listed.is_empty()

  Matches {}
}

pub fn Matches.add(edit self, path: Wiring) {
  claim @listed == old @listed + [path]

  first = @first else path
  for width in Width.all {
    edit finding = @by_width[Int(width)]
    if not path.allows(width) {
      finding = :lacked
    } else if finding is :alike and differing_load(first, path, width) is some(offset) {
      finding = :told_apart(offset)
    }
  }

  if @first is none {
    @first = path
  } else {
    @are_several = true
    if @first_difference is none { @first_difference = narrowest_difference(first, path) }
  }

  @listed = proof_only(@listed + [path])
}

// Gives the first difference, unless the board may be unable to show that and can show another.
pub fn Matches.verdict(self) -> Verdict {
  claim is_true_of(result, @listed)

  // If a load that every match allows would rule some out, such a load is suggested.
  claim every width: Width {
    every lane: Lane {
      if all_allow(@listed, width)
          and any path in @listed { path.exit(width, lane) != @listed[0].exit(width, lane) } {
        result is :differ(:in_load(suggested, _)) and all_allow(@listed, suggested)
      }
    }
  }

  if @first is none { return :no_match }
  if not @are_several { return :one_match }
  difference = @first_difference else return :all_alike
  if difference is :in_load(width, _) and @by_width[Int(width)] is not :lacked {
    return :differ(difference)
  }

  for width in Width.all {
    if @by_width[Int(width)] is :told_apart(offset) { return :differ(:in_load(width, offset)) }
  }

  :differ(difference)
}

// Wirings are only called alike if they are, and a width or load that's named tells some apart.
spec fn is_true_of(verdict: Verdict, paths: [Wiring]) -> Bool {
  match verdict {
    :no_match => paths.size == 0
    :one_match => paths.size == 1
    :all_alike => paths.size > 1 and are_all_alike(paths)
    :differ(difference) => is_among(difference, paths)
  }
}

spec fn are_all_alike(paths: [Wiring]) -> Bool {
  every path in paths {
    every width: Width { are_alike(paths[0], path, width) }
  }
}

spec fn is_among(difference: Difference, paths: [Wiring]) -> Bool {
  any path in paths { is_between(difference, paths[0], path) }
}

spec fn is_between(difference: Difference, a: Wiring, b: Wiring) -> Bool {
  match difference {
    :in_width(width) => a.allows(width) != b.allows(width)
    :in_load(width, offset) => load_tells_apart(a, b, width, offset)
  }
}

spec fn is_found_in(finding: Finding, width: Width, paths: [Wiring]) -> Bool {
  match finding {
    :alike => all_allow(paths, width) and every path in paths { are_alike(paths[0], path, width) }
    :told_apart(offset) => all_allow(paths, width)
      and any path in paths { load_tells_apart(paths[0], path, width, offset) }
    :lacked => not all_allow(paths, width)
  }
}

spec fn all_allow(paths: [Wiring], width: Width) -> Bool {
  every path in paths { path.allows(width) }
}

spec fn are_alike(a: Wiring, b: Wiring, width: Width) -> Bool {
  every lane: Lane { a.exit(width, lane) == b.exit(width, lane) }
}

// Whether both allow the load at this offset, and would get one of its bytes from different places.
spec fn load_tells_apart(a: Wiring, b: Wiring, width: Width, offset: Int) -> Bool {
  a.allows(width) and b.allows(width) and offset % width.bytes == 0 and any lane: Lane {
    offset <= lane < offset + width.bytes and a.exit(width, lane) != b.exit(width, lane)
  }
}

fn narrowest_difference(a: Wiring, b: Wiring) -> Difference? {
  claim match result {
    some(difference) => is_between(difference, a, b)
    none => every width: Width { are_alike(a, b, width) }
  }

  for width in Width.all {
    if a.allows(width) != b.allows(width) { return :in_width(width) }
    if differing_load(a, b, width) is some(offset) { return :in_load(width, offset) }
  }

  none
}

// Returns the offset of the first load of this width that both allow, and that tells them apart.
fn differing_load(a: Wiring, b: Wiring, width: Width) -> Int? {
  claim match result {
    some(offset) => load_tells_apart(a, b, width, offset)
    none => a.allows(width) != b.allows(width) or are_alike(a, b, width)
  }

  (some(lanes_a), some(lanes_b)) = (a.at(width), b.at(width)) else return none
  if lanes_a.forward == lanes_b.forward { return none }
  for lane in 0..line_size {
    if lanes_a.forward[lane] != lanes_b.forward[lane] { return lane - lane % width.bytes }
  }

  none
}
