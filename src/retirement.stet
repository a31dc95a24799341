// Checks the names of the cells that the user wants to retire.
import ./network { CellId, Network }

// Says what's wrong with each name that can't be retired.
pub fn problems(network: Network, retired: Set<CellId>) -> List<Text> {
  claim result.is_empty() == every id in retired { can_retire(network, id) }
  claim every id in retired {
    can_retire(network, id) or any line in result { line.contains(id) }
  }

  retired.keys().sorted().filter_map(id => problem(network, id))
}

// Some entry gives exactly this name, and no export or plan says that the cell is on the air.
pub spec fn can_retire(network: Network, id: CellId) -> Bool {
  network.signal(id) is none and any link, _ in network.entries { link.to == id }
}

fn problem(network: Network, id: CellId) -> Text? {
  claim (result is none) == can_retire(network, id)
  claim if result is some(line) { line.contains(id) }

  reason = if network.cells.get(id) is some(cell) {
    "it's still in station {cell.station}'s export"
  } else if network.is_outside(id) {
    "it's an outside cell in the plan"
  } else if network.neighbors(id).is_empty() {
    "no entry gives that name"
  } else {
    return none
  }

  "can't retire \"{id}\": {reason}"
}
