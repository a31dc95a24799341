// Points out the files and pools that add nothing to an audit. They may be meant, or be mistakes.
import system
import ./network { Network }
import ./radio { Frequency }

pub fn warn(empty_files: Set<Text>, plan_name: Str?, network: Network) {
  claim every line in lines(empty_files, plan_name, network) { log_warning(line) called }

  for line in lines(empty_files, plan_name, network) { log_warning(line) }
}

fn log_warning(line: Str) {
  Log.line("cell-audit: warning: {system.unquoted_line(line)}")
}

// They're sorted, so the order of the exports doesn't matter.
fn lines(empty_files: Set<Text>, plan_name: Str?, network: Network) -> List<Text> {
  claim every file in empty_files {
    any line in result { line.starts_with(file + ": ") }
  }

  claim every frequency: Frequency {
    if plan_name is some(file) and is_unused(network, frequency) {
      any line in result { tells_of_pool(line, file, frequency) }
    }
  }

  var found = empty_files.keys().map(file => "{file}: the export has no cells")
  if plan_name is some(file) {
    found.append(unused_frequencies(network).map(frequency => pool_line(file, frequency)))
  }

  found.sorted()
}

spec fn tells_of_pool(line: Str, file: Str, frequency: Frequency) -> Bool {
  line.starts_with(file + ": " + frequency.text() + " ")
}

fn pool_line(file: Str, frequency: Frequency) -> Text {
  claim tells_of_pool(result, file, frequency)

  "{file}: {frequency} has a pool, but no exported cell"
}

spec fn is_unused(network: Network, frequency: Frequency) -> Bool {
  network.has_pool(frequency)
    and every _, cell in network.cells { cell.signal.frequency() != frequency }
}

fn unused_frequencies(network: Network) -> List<Frequency> {
  claim every frequency: Frequency { result.has(frequency) == is_unused(network, frequency) }

  plan = network.plan else return []
  used = Set.of(network.cells.map((_, cell) => cell.signal.frequency()))
  plan.frequencies().filter(frequency => not used.has(frequency))
}
