// Words what the simulation finds.
import ./wiring { Wiring }

pub fn summary(wiring: Wiring) -> Text {
  racks = wiring.rack_count.with_noun("rack", "racks")
  switches = wiring.nodes.size.with_noun("switch", "switches")
  cables = wiring.cables.size.with_noun("cable", "cables")
  "{racks}, {switches} in {wiring.top_level + 1} levels, {cables}\n"
}
