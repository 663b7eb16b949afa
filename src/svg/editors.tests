// Files with the things that each editor adds. Each draws a red tag of 2 by 1 inches.
import sim
import ../drawing { Layer, size_of }
import ../pricing { meter_for, Settings }
import ./document { convert }
import ./samples { red_palette, shown }

const files = embed "editors/"

fn converted(file: [u8]) -> List<Layer> { convert(file.utf8_lossy(), red_palette()) }

test "each editor's file is cut at its real size" {
  expect size_of(converted(files[each(0..3)].1)).map(shown) == "50.8,25.4"
}

type FileIndex = Int where 0 <= it <= 2
type Damage = Text where it.size <= 8

test "a damaged file is refused, or else can be priced" (index: FileIndex, damage: Damage) {
  file = files[index].1
  at = Sim.below(file.size)
  rest = file[min(at + Sim.below(4), file.size)..]
  layers = converted(concat([file[..at], damage, rest])) catch _ { return }
  expect meter_for(Settings {}, layers) succeeds
}
