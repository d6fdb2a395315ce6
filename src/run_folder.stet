// The files that a run's wrappers share. layout.stet has their names.
//
// No file is ever changed once it has its name, and nothing here waits for another wrapper.
part run_checks

import error
import file_details
import io
import json
import ./decision { Decision }
import ./digest
import ./drafts { are_renames_synced, is_saved_draft }
import ./identity { Identity }
import ./layout {
  deadline_name, decision_name, draft_name, initial_state_name, output_name, path_in_round,
  plan_name, round_name, round_named, wrappers_name,
}
import ./plan { Name, Plan }
import ./presence { CopyLock }
import ./progress { Agreed, Progress }

pub type RunFolder {
  pub readonly path: Path,  // as it was given, though the run may have been moved since
  pub readonly folder: io.Folder,
  own: Identity,
  last_round_at_start: Int,
  pub readonly plan: Plan,
}

pub fn open_to_read(path: Path) -> RunFolder { with_plan(path, io.Folder.open_to_read(path)) }
pub fn open_to_edit(path: Path) -> RunFolder { with_plan(path, io.Folder.open_to_edit(path)) }

fn with_plan(path: Path, take folder: io.Folder) -> RunFolder {
  (own, saved) = identity.of_run_in(folder)
  plan = json.decode_saved<Plan>(saved) catch json.Error(e) {
    fail damaged(folder, plan_name, "{e}")
  }

  RunFolder { path, folder, own, last_round_at_start: last_round_in(folder, plan), plan }
}

fn damaged(folder: io.Folder, file: Str, why: LogLine) -> error.Error {
  error.other("{folder.name_of(file)} is damaged: {why}")
}

spec fn are_opened_folders_ours() -> Bool {
  after io.Folder.subfolder returned _ { Identity.is_in returned true }
}

// Unlike its name, the open folder can't come to stand for another run's.
pub fn RunFolder.open_own_folder(self, name: Str) -> io.Folder {
  opened = @folder.subfolder(name)
  @check_not_replaced()
  opened
}

pub fn RunFolder.join(self, name: Name) -> CopyLock {
  // It never takes a lock in another run.
  claim before presence.acquire(_, _) { are_opened_folders_ours() }

  if not @plan.roster.has(name) { fail error.other("{name} isn't on the roster") }
  @folder.make_folders(wrappers_name, durable: false)  // Opening a round syncs it.
  presence.acquire(@open_own_folder(wrappers_name), name)
}

// A copy whose lock can't be examined is taken to be running, which at worst costs a wait.
pub fn RunFolder.is_running(self, name: Name) -> Bool {
  presence.is_running(@folder, name) catch _ { true }
}

// Whether `target` is the round's folder, and was opened before the run was last seen to be ours.
pub spec fn is_own_round_folder(target: read io.Folder?, round: Int) -> Bool {
  are_opened_folders_ours() and any io.Folder.subfolder(_, name) returned opened {
    name == round_name(round) and target is some(destination) and identical(destination, opened)
  }
}

// Adds a file to the round's folder, unless its name is taken, and then the first stands.
fn RunFolder.publish(self, lock: CopyLock, round: Int, name: Str, contents: [u8]) {
  claim never uses files except [
    RunFolder.open_own_folder,
    io.Folder.remove,
    io.Folder.stage,
    io.Folder.rename_new,
    io.Folder.sync,
  ]
  claim before io.Folder.remove(_, removed, _) { removed == draft_name(lock.name) }
  claim before io.Folder.rename_new(_, from, to, into: target) {
    is_saved_draft(from, lock, contents) and to == name and is_own_round_folder(target, round)
  }

  claim if succeeds { are_renames_synced() }

  destination = @open_own_folder(round_name(round))
  draft = drafts.of_file(lock, contents)
  if draft.rename_into(destination, name) { draft.sync_rename(destination) }
}

// Returns the round's deadline, which is set by the first wrapper to get here.
pub fn RunFolder.open_round(self, lock: CopyLock, round: Int) -> Moment {
  if not @folder.exists(round_name(round)) { @add_round_folder(lock, round) }
  @folder.sync()  // Whoever added it may not have yet.
  if not @folder.exists(path_in_round(round, deadline_name)) {
    @publish(lock, round, deadline_name, "{json.encode(Clock.now() + @plan.time_allowed(round))}\n")
  }

  deadline = @read_deadline(round)
  @check_not_replaced()
  deadline
}

fn RunFolder.add_round_folder(self, lock: CopyLock, round: Int) {
  claim never uses files except [io.Folder.remove, io.Folder.make_folders, io.Folder.rename_new]
  claim before io.Folder.remove(_, removed, _) { removed == draft_name(lock.name) }
  claim before io.Folder.rename_new(_, from, to) {
    from == draft_name(lock.name) and to == round_name(round)
  }

  _ = drafts.of_folder(lock).rename_into(@folder, round_name(round), durable: true)
}

// Returns none if no wrapper has opened the round.
pub fn RunFolder.deadline(self, round: Int) -> Moment? {
  @read_deadline(round) catch io.Error { reason: :missing, .. } { return none }
}

fn RunFolder.read_deadline(self, round: Int) -> Moment {
  file = path_in_round(round, deadline_name)
  saved = @folder.read(file)
  json.decode<Moment>(saved) catch e { fail damaged(@folder, file, "{e}") }
}

pub fn RunFolder.is_sealed(self, round: Int) -> Bool {
  @folder.exists(path_in_round(round, decision_name))
}

// Another wrapper may have got there first, so act on what `follow` returns, and not on `proposal`.
pub fn RunFolder.seal(self, lock: CopyLock, proposal: Decision) {
  // A power cut mustn't leave a decision without the outputs that it names.
  claim before RunFolder.publish(_, _, _, _) {
    io.Folder.sync(path: round_name(proposal.round)) returned _
  }

  // Every sealer of a round competes for the same name.
  claim before RunFolder.publish(_, _, round, file) {
    round == proposal.round and file == decision_name
  }

  @check_before_seal(proposal)
  @folder.sync(round_name(proposal.round))
  @publish(lock, proposal.round, decision_name, "{json.pretty(json.encode(proposal))}\n")
}

// If the open round has been sealed, moves `run` past it and returns its decision.
pub fn RunFolder.follow(self, edit run: Progress) -> Decision? {
  // A round is only taken to be undecided if its decision's file is missing.
  claim if succeeds and result is none and old run.phase is :open(round) {
    any io.Folder.read(_, file, _) failed e {
      file == path_in_round(round, decision_name) and e.reason is :missing
    }
  }

  // A decision that doesn't follow from the rounds before it is never passed on.
  claim if succeeds and result is some(told) { Progress.advance(decision: told) returned true }

  // Nobody is told of a decision until its folder has been synced, or the next round has begun.
  claim if succeeds and result is some(told) {
    io.Folder.sync(path: round_name(told.round)) returned _
      or RunFolder.has_next_round(_, told.round) returned true
  }

  :open(round) = run.phase else return none
  sealed = @read_decision(round)
  @check_not_replaced()
  found = try sealed
  if not run.advance(found) {
    fail damaged(
      @folder,
      path_in_round(round, decision_name),
      "it doesn't follow from the rounds before it",
    )
  }

  found
}

fn RunFolder.read_decision(self, round: Int) -> Decision? {
  file = path_in_round(round, decision_name)
  saved = @folder.read(file) catch io.Error { reason: :missing, .. } {
    @check_on_missing_decision(round)
    return none
  }

  // Its sealer may not have synced it yet, and nobody may act on what a power cut could take back.
  if not @has_next_round(round) { @folder.sync(round_name(round)) }
  json.decode_saved<Decision>(saved) catch e { fail damaged(@folder, file, "{e}") }
}

fn RunFolder.has_next_round(self, round: Int) -> Bool { @folder.exists(round_name(round + 1)) }

// Every backer posted the same bytes, so a file that has since been damaged is passed over.
pub fn RunFolder.load(self, agreed: Agreed) -> List<u8> {
  claim if succeeds { digest.of(result) == agreed.state }

  files: List<Text> = match agreed.source {
    :initial => [initial_state_name]
    :posted(round, backers) => backers.map(name => path_in_round(round, output_name(name)))
  }

  for file in files {
    contents = @folder.read(file) catch e {
      Log.line("vote: {e}")
      continue
    }

    if digest.of(contents) == agreed.state { return contents }
    Log.line("vote: {@folder.name_of(file)} no longer holds the agreed state")
  }

  fail error.other("no copy of the agreed state can be read")
}
