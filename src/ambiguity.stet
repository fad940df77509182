// Works out what to tell the engineer when several wirings explain a capture.
import ./lanes { Lane, line_size }
import ./steps { Width }
import ./wiring { Wiring }

pub type Verdict =
  | no_match
  | one_match
  | all_alike
  | differ_in_width(Width)
  | differ_in_load(Width, Int)  // the load's offset in its line

// How the matches compare at one width.
type Finding =
  | alike
  | differ_at(Int)  // the offset of a load that tells some apart
  | lacked          // by at least one of them

pub type Matches {
  first: Wiring? = none,
  first_difference: Verdict = :no_match,
  by_width: [Finding; 4] = [:alike; 4],
  pub readonly listed: ProofOnly<List<Wiring>> = proof_only([]),
}
  claim @first == @listed.first()
  claim is_true_of(@first_difference, @listed)
  claim every width: Width { is_found_in(@by_width[Int(width)], width, @listed) }

pub fn Matches.new() -> Matches {
  claim result.listed.is_empty()

  Matches {}
}

pub fn Matches.add(edit self, path: Wiring) {
  claim @listed == old @listed + [path]

  first = @first else path
  for width in Width.all {
    edit finding = @by_width[Int(width)]
    if not path.allows(width) {
      finding = :lacked
    } else if finding is :alike and differing_load(first, path, width) is some(offset) {
      finding = :differ_at(offset)
    }
  }

  if @first is none {
    @first = path
    @first_difference = :one_match
  } else if @first_difference is :one_match | :all_alike {
    @first_difference = compare(first, path)
  }

  @listed = proof_only(@listed + [path])
}

// Gives the first difference, unless the board may be unable to show that and can show another.
pub fn Matches.verdict(self) -> Verdict {
  claim is_true_of(result, @listed)

  // If a load that every match allows would rule some out, such a load is suggested.
  claim every width: Width {
    every lane: Lane {
      if all_allow(@listed, width)
          and any path in @listed { path.exit(width, lane) != @listed[0].exit(width, lane) } {
        result is :differ_in_load(suggested, _) and all_allow(@listed, suggested)
      }
    }
  }

  if @first_difference is :differ_in_load(width, _) and @by_width[Int(width)] is not :lacked {
    return @first_difference
  }

  for width in Width.all {
    if @by_width[Int(width)] is :differ_at(offset) { return :differ_in_load(width, offset) }
  }

  @first_difference
}

// Wirings are only called alike if they are, and a width or load that's named tells some apart.
spec fn is_true_of(verdict: Verdict, paths: [Wiring]) -> Bool {
  match verdict {
    :no_match => paths.size == 0
    :one_match => paths.size == 1
    :all_alike => paths.size > 1 and every path in paths {
      every width: Width { are_alike(paths[0], path, width) }
    }
    :differ_in_width(width) => any path in paths { path.allows(width) != paths[0].allows(width) }
    :differ_in_load(width, offset) => any path in paths { differ_at(paths[0], path, width, offset) }
  }
}

spec fn is_found_in(finding: Finding, width: Width, paths: [Wiring]) -> Bool {
  match finding {
    :alike => all_allow(paths, width) and every path in paths { are_alike(paths[0], path, width) }
    :differ_at(offset) => all_allow(paths, width)
      and any path in paths { differ_at(paths[0], path, width, offset) }
    :lacked => not all_allow(paths, width)
  }
}

spec fn all_allow(paths: [Wiring], width: Width) -> Bool {
  every path in paths { path.allows(width) }
}

spec fn are_alike(a: Wiring, b: Wiring, width: Width) -> Bool {
  every lane: Lane { a.exit(width, lane) == b.exit(width, lane) }
}

// Whether both allow the load at this offset, and would get one of its bytes from different places.
spec fn differ_at(a: Wiring, b: Wiring, width: Width, offset: Int) -> Bool {
  a.allows(width) and b.allows(width) and offset % width.bytes == 0 and any lane: Lane {
    offset <= lane < offset + width.bytes and a.exit(width, lane) != b.exit(width, lane)
  }
}

fn compare(a: Wiring, b: Wiring) -> Verdict {
  claim match result {
    :all_alike => every width: Width { are_alike(a, b, width) }
    :differ_in_width(width) => a.allows(width) != b.allows(width)
    :differ_in_load(width, offset) => differ_at(a, b, width, offset)
    :no_match | :one_match => false
  }

  for width in Width.all {
    if a.allows(width) != b.allows(width) { return :differ_in_width(width) }
    if differing_load(a, b, width) is some(offset) { return :differ_in_load(width, offset) }
  }

  :all_alike
}

// Returns the offset of the first load of this width that both allow, and that tells them apart.
fn differing_load(a: Wiring, b: Wiring, width: Width) -> Int? {
  claim match result {
    some(offset) => differ_at(a, b, width, offset)
    none => a.allows(width) != b.allows(width) or are_alike(a, b, width)
  }

  (some(lanes_a), some(lanes_b)) = (a.at(width), b.at(width)) else return none
  if lanes_a.forward == lanes_b.forward { return none }
  for lane in 0..line_size {
    if lanes_a.forward[lane] != lanes_b.forward[lane] { return lane - lane % width.bytes }
  }

  none
}
