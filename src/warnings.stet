// Points out the files and pools that add nothing to an audit. They may be meant, or be mistakes.
import ./network { Network }
import ./radio { Frequency }

pub fn of_empty_export(file: Str) -> Text { "{file}: the export has no cells" }

pub fn of_unused_pools(plan_file: Str, network: Network) -> List<Text> {
  unused_frequencies(network)
    .map(frequency => "{plan_file}: {frequency} has a pool, but no exported cell")
}

fn unused_frequencies(network: Network) -> List<Frequency> {
  plan = network.plan else return []
  used = Set.of(network.cells.map((_, cell) => cell.signal.frequency()))
  plan.frequencies().filter(frequency => not used.has(frequency))
}
