// Loads the exports and the plan that the command line names.
import cli
import io
import ./attributes { InvalidFile }
import ./export_spec { has_cell_element }
import ./exports
import ./failure { Failure }
import ./go_xml { GoXml }
import ./names
import ./network { Network }
import ./plan_file

pub data Exported {
  network: Network,
  empty_files: Set<Text>,  // The names of the exports that have no cells.
}

// One export has been parsed for each of these files, and those with no <cell> are in the set.
spec fn notes_empty(files: [cli.File], empty_files: Set<Text>) -> Bool {
  GoXml.parse.calls.size == files.size and every at in 0..files.size {
    GoXml.parse.calls[at].result is some(export)
      and (has_cell_element(export) or empty_files.has(files[at].text()))
  }
}

pub fn read_network(files: [cli.File]) -> Exported {
  // Each file is read once, and none that's invalid is passed over.
  claim before io.read(path, _) { path == files[io.read.calls.size].path() }
  claim before exports.add_export(_, document) {
    last io.read returned contents and contents == document
  }

  claim if succeeds {
    exports.add_export.calls.size == files.size and exports.add_export never failed
  }

  // No entry can seem to name a cell without being joined to it.
  claim if succeeds { names.are_names_distinct(result.network) }

  // Each export that has no <cell> is noted.
  claim if succeeds { notes_empty(files, result.empty_files) }

  var network = Network.new(), empty_files = Set<Text>()
  for done, file in files {
    invariant io.read.calls.size == done and notes_empty(files[..done], empty_files)

    cell_count = load(file, document => exports.add_export(edit network, document))
    if cell_count == 0 { empty_files.add(file.text()) }
  }

  names.refuse_lookalikes(network) catch e { fail Failure { message: e.message } }
  Exported { network, empty_files }
}

pub fn with_plan(take network: Network, given: cli.File?) -> Network {
  // It adds the plan in that file, and changes nothing else.
  claim if given is none { succeeds and identical(result, old network) }
  claim before io.read(path, _) { given is some(file) and path == file.path() }
  claim before plan_file.read_plan(_, document) {
    last io.read returned contents and contents == document
  }

  claim if succeeds and given is not none {
    identical(result.cells, old network.cells)
      and identical(result.entries, old network.entries)
      and names.are_names_distinct(result)
      and any plan_file.read_plan(_, _) returned found {
        result.plan is some(plan) and identical(plan, found.plan)
      }
  }

  file = given else return network
  load(file, document => plan_file.add_plan(edit network, document))
  network
}

// Passes the file's contents to `add`, and puts the file's name on any error.
fn load<T: Owned>(file: cli.File, add: fn([u8]) -> T fails InvalidFile) -> T {
  document = io.read(file.path()) catch e { fail Failure { message: e.unquoted() } }
  add(document) catch e { fail Failure { message: "{file.text()}: {e.message}" } }
}
