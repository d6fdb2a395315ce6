// The files that a run's wrappers share. README.md shows their layout.
import error
import file_trees
import io
import json
import system
import ./digest
import ./plan { Name, Plan }
import ./progress { Agreed }

const plan_file = "plan.json"
const initial_state_file = "initial-state"

pub type RunFolder { folder: io.Folder, pub readonly plan: Plan }

// The folder appears whole or not at all, and never takes the place of one that's in use.
pub fn create(path: Path, plan: Plan, initial_state: [u8]) {
  options = system.TreeOptions {
    max_total_bytes: system.no_limit,
    mode: 0o666,
    allow_empty_target: true,
  }

  file_trees.save_tree_with(path, options, (edit tree) => {
    tree.add_file(plan_file, add => add("{json.pretty(json.encode(plan))}\n"))
    tree.add_file(initial_state_file, add => add(initial_state))
  })
}

pub fn RunFolder.new(take folder: io.Folder) -> RunFolder {
  plan = json.decode_saved<Plan>(folder.read(plan_file)) catch json.Error(e) {
    fail damaged(folder, plan_file, "{e}")
  }

  RunFolder { folder, plan }
}

fn damaged(folder: io.Folder, file: Str, why: LogLine) -> error.Error {
  error.other("{folder.name_of(file)} is damaged: {why}")
}

// Every backer posted the same bytes, so a file that has since been damaged is passed over.
pub fn RunFolder.load(self, agreed: Agreed) -> List<u8> {
  claim if succeeds { digest.of(result) == agreed.state }

  files: List<Text> = match agreed.source {
    :initial => [initial_state_file]
    :posted(round, backers) => backers.map(name => output_file(round, name))
  }

  for file in files {
    contents = @folder.read(file) catch e {
      Log.line("vote: {e}")
      continue
    }

    if digest.of(contents) == agreed.state { return contents }
    Log.line("vote: {@folder.name_of(file)} no longer holds the agreed state")
  }

  fail error.other("no copy of the agreed state can be read")
}

fn round_folder(round: Int) -> Text { "round-{round.zero_pad(6)}" }
fn output_file(round: Int, name: Name) -> Text { "{round_folder(round)}/{name}.output" }
