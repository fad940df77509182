// Works out what to tell the engineer when several wirings explain a capture.
import ./lanes { Lane, line_size }
import ./steps { Width }
import ./wiring { Wiring }

pub type Verdict =
  | no_match
  | one_match
  | all_alike
  | differ_in_width(Width)
  | differ_in_load(Width, Int)  // the load's offset in its line

pub type Matches { first: Wiring? = none, pub readonly verdict: Verdict = :no_match }

pub fn Matches.new() -> Matches { Matches {} }

// Composing a path takes much longer than finding it, so it's only done while all are alike.
pub fn Matches.add(edit self, path: fn() -> Wiring) {
  if @first is some(first) {
    if @verdict is :one_match | :all_alike { @verdict = compare(first, path()) }
  } else {
    @first = path()
    @verdict = :one_match
  }
}

fn compare(a: Wiring, b: Wiring) -> Verdict {
  // Wirings are only called alike if they are, and a load that's suggested does tell them apart.
  claim match result {
    :all_alike => every width: Width {
      every lane: Lane { a.exit(width, lane) == b.exit(width, lane) }
    }
    :differ_in_width(width) => a.allows(width) != b.allows(width)
    :differ_in_load(width, offset) => a.allows(width)
      and b.allows(width)
      and offset % width.bytes == 0
      and any lane: Lane {
        offset <= lane < offset + width.bytes and a.exit(width, lane) != b.exit(width, lane)
      }
    :no_match | :one_match => false
  }

  for width in Width.all {
    if a.allows(width) != b.allows(width) { return :differ_in_width(width) }
    (some(lanes_a), some(lanes_b)) = (a.at(width), b.at(width)) else continue
    for lane in 0..line_size {
      if lanes_a.forward[lane] != lanes_b.forward[lane] {
        return :differ_in_load(width, lane - lane % width.bytes)
      }
    }
  }

  :all_alike
}
