// The text that the commands print.
import ./description { Processor }
import ./lanes { line_size }
import ./steps { Place }
import ./wiring { Route, Spot, Wiring }

// A processor with its composed path to memory.
pub data Viewer { name: Text, path: Wiring }

pub fn Viewer.of(processor: Processor) -> Viewer {
  Viewer { name: processor.name, path: processor.path() }
}

// Shows each width's permutation as what its loads would return if memory held 00 01 02 and so on.
pub fn path(viewer: Viewer) -> Text {
  var text = "{viewer.name}\n"
  for route in viewer.path.routes() { text.add("  {width_label(route)} {counting_loads(route)}\n") }
  text
}

fn counting_loads(route: Route) -> Text {
  var text = ""
  size = route.width.bytes
  for index in 0..line_size / size {
    text.add(" ")
    for place in reverse 0..size {
      text.add(route.reach(Spot { address: u64(index * size), place: Place(place) }).hex(2))
    }
  }

  text
}

fn width_label(route: Route) -> Text { "{route.width.bits()}-bit".pad_start(6) }
