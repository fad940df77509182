// A processor with its composed path to memory.
import ./description { Processor }
import ./steps { Width }
import ./wiring { Wiring }

pub type Viewer { pub readonly name: Text, pub readonly path: Wiring }
  claim Width.all.any(width => @path.allows(width))

pub fn Viewer.of(processor: Processor) -> Viewer {
  claim if succeeds {
    result.name == processor.name and processor.has_only_path(result.path)
  }

  Viewer { name: processor.name, path: processor.path() }
}
