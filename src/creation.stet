// Makes a new run's folder, for `init`.
import file_trees
import io
import json
import system
import ./layout { initial_state_name, plan_name, unfinished_plan_name }
import ./plan { Plan }

// The run appears whole or not at all, in a new folder or an empty one.
pub fn create(path: Path, plan: Plan, initial_state: [u8]) {
  plan_text = "{json.pretty(json.encode(plan))}\n"
  if io.stat(path)?.kind is some(:folder) {
    io.sync_parent(path)  // Whoever made the folder may not have.
    return create_in(io.Folder.open_to_edit(path), plan_text, initial_state)
  }

  options = system.TreeOptions { max_total_bytes: system.no_limit, mode: 0o666 }
  file_trees.save_tree_with(path, options, (edit tree) => {
    tree.add_file(plan_name, add => add(plan_text))
    tree.add_file(initial_state_name, add => add(initial_state))
  })
}

// A shell may be in the folder, so it can't be swapped for a finished one. Instead the plan gets
// its name last, and until then there's no run.
fn create_in(folder: io.Folder, plan_text: Str, initial_state: [u8]) {
  claim never uses files except [
    files.read,
    io.Folder.lock,
    undo_unfinished_init,
    io.Folder.stage,
    io.Folder.sync,
    io.Folder.rename_new,
  ]
  claim before io.Folder.stage(at: written) { written != plan_name }
  claim before io.Folder.rename_new(_, from, _) {
    io.Folder.stage(data: plan_text.bytes, at: from, durable: true) returned _
      and io.Folder.stage(data: initial_state, at: initial_state_name, durable: true) returned _
      and after io.Folder.stage returned _ { io.Folder.sync(path: "") returned _ }
  }

  // Of several inits, the first to lock the folder has it.
  _lock = folder.lock(wait: 0s) catch io.Error { reason: :busy, .. } {
    fail folder.error("", :exists)
  }

  undo_unfinished_init(folder)
  if not folder.list_names().is_empty() { fail folder.error("", :exists) }

  {
    folder.stage(unfinished_plan_name, plan_text, at: unfinished_plan_name)
    folder.sync()
    folder.stage(initial_state_name, initial_state, at: initial_state_name)
    folder.sync()
    folder.rename_new(unfinished_plan_name, plan_name)
  } catch e {
    undo_unfinished_init(folder) catch _ {}  // If this fails too, the next init does it.
    fail e
  }
}

// The plan's draft comes first and goes last, since it shows that the state beside it is ours.
fn undo_unfinished_init(folder: io.Folder) {
  // Nothing is removed from a run, or from a folder that has any other file.
  claim never uses files except [files.read, io.Folder.remove]
  claim before io.Folder.remove(_, _, _) {
    last io.Folder.list_names returned names
      and names.has(unfinished_plan_name)
      and every name in names { name == unfinished_plan_name or name == initial_state_name }
  }

  found = folder.list_names()
  if found == [unfinished_plan_name] or found == [unfinished_plan_name, initial_state_name] {
    folder.remove(initial_state_name)
    folder.remove(unfinished_plan_name)
  }
}
