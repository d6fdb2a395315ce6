// Posts a copy's vote in a round's folder, and finds the votes that are there.
import file_details
import io
import tasks
import ./ballots { Posting, Vote }
import ./digest
import ./drafts { Draft, are_renames_synced, is_saved_draft }
import ./layout { draft_name, failure_name, output_name, path_in_round, round_name }
import ./plan { Name }
import ./presence { CopyLock }
import ./run_folder { RunFolder, is_own_round_folder }
import ./step { Attempt }

// A wrapper's reason is one short line. It goes into the decision, which everyone has to read.
const max_failure_bytes = 4096

// How often a wrapper that's holding its vote back looks for a seal, or a clock that has been set.
const hold_interval = 10ms

// When a vote is posted. One that's `held` is kept back until it can't count.
pub type Timing = at_once | held

// A step that ran out of time has nothing to post.
pub fn post(
  run: RunFolder,
  lock: CopyLock,
  round: Int,
  attempt: Attempt,
  deadline: Moment,
  timing: Timing = :at_once,
) {
  claim before publish(_, _, posted_in, name, contents, closes, when) {
    posted_in == round and closes == deadline and when == timing and match attempt {
      :output(output) => name == output_name(lock.name) and contents == output
      :failure(why) => name == failure_name(lock.name) and contents == "{why}\n".bytes
      :out_of_time => false
    }
  }

  claim if succeeds and attempt is not :out_of_time { publish returned _ }

  match attempt {
    :output(output) => publish(run, lock, round, output_name(lock.name), output, deadline, timing)
    :failure(why) => publish(run, lock, round, failure_name(lock.name), "{why}\n", deadline, timing)
    :out_of_time => {}
  }
}

// A vote differs from a round's other files in that its time matters.
fn publish(
  run: RunFolder,
  lock: CopyLock,
  round: Int,
  name: Str,
  contents: [u8],
  deadline: Moment,
  timing: Timing,
) {
  claim never uses files except [
    files.read,
    io.Folder.remove,
    io.Folder.stage,
    Draft.touch,
    io.Folder.rename_new,
    io.Folder.sync,
  ]
  claim before io.Folder.remove(_, removed, _) { removed == draft_name(lock.name) }
  claim before io.Folder.rename_new(_, from, to, into: target) {
    is_saved_draft(from, lock, contents) and to == name and is_own_round_folder(target, round)
  }

  claim if succeeds { are_renames_synced() }

  // A vote that's only saved after the deadline never appears with a time from before it.
  claim before io.Folder.rename_new(_, _, _) {
    after io.Folder.stage returned _ {
      (last Clock.now returned now and now < deadline) or was_seen_dated_late(deadline)
    }
  }

  // A held vote only appears once it's dated too late, or its round is sealed. No other waits.
  claim before hold(_, _, _, _) { timing is :held }
  claim before io.Folder.rename_new(_, _, _) {
    timing is not :held
      or RunFolder.is_sealed(_, round) returned true
      or was_seen_dated_late(deadline)
  }

  destination = run.open_own_folder(round_name(round))
  draft = drafts.of_file(lock, contents)
  match timing {
    :at_once => date_if_late(draft, deadline)
    :held => hold(run, draft, round, deadline)
  }

  if draft.rename_into(destination, name) {
    destination.sync(name)  // The rename gave the vote its time.
    draft.sync_rename(destination)
  }
}

spec fn was_seen_dated_late(deadline: Moment) -> Bool {
  last file_details.metadata_of returned details and details.changed.moment() >= deadline
}

// Waits until the saved draft is too late to count. Saving it after the deadline, or waiting on
// after an early seal, would take time from the copy's next round.
fn hold(run: RunFolder, draft: Draft, round: Int, deadline: Moment) {
  claim never uses files except [files.read, Draft.touch]

  loop {
    is_sealed = run.is_sealed(round)
    run.check_while_waiting(round)
    date_if_late(draft, deadline)
    if is_sealed or (Clock.now() >= deadline and draft.changed() >= deadline) { return }
    _ = tasks.sleep(min(deadline - Clock.now(), hold_interval))
  }
}

// A file's ctime lags the clock by some milliseconds, so a vote that's just late would seem timely.
fn date_if_late(draft: Draft, deadline: Moment) {
  claim never uses files except [files.read, Draft.touch]

  while Clock.now() >= deadline and draft.changed() < deadline {
    _ = tasks.sleep(1ms)
    draft.touch(deadline)
  }
}

// A vote that can't be read is dated like any other, so that one bad file needn't stop the run.
pub fn find<E>(
  run: RunFolder,
  round: Int,
  name: Name,
  between_chunks: fn() fails E = read_on,
) -> Posting? {
  claim if succeeds {
    read_posting(_, round, name) returned result
      or (result is some(found)
        and found.vote is :unreadable(_)
        and last file_details.metadata_in returned some(details)
        and found.arrived == details.changed.moment())
  }

  read_posting(run, round, name, between_chunks) catch io.Error(problem) {
    for file in [
      path_in_round(round, output_name(name)),
      path_in_round(round, failure_name(name)),
    ] {
      if file_details.metadata_in(run.folder, file) is some(details) and details.kind is :file {
        return Posting { vote: :unreadable("{problem.reason}"), arrived: details.changed.moment() }
      }
    }

    fail problem
  }
}

// For a caller that never gives up on a long vote.
pub fn read_on() {}

fn read_posting<E>(
  run: RunFolder,
  round: Int,
  name: Name,
  between_chunks: fn() fails E,
) -> Posting? {
  // A vote's time is its file's ctime, and nothing is read once that has been taken.
  claim if succeeds and result is some(found) {
    last file_details.metadata_of returned details and found.arrived == details.changed.moment()
  }

  claim before digest.of_file(_) { file_details.metadata_of never called }
  claim before io.File.read_all(_, _) { file_details.metadata_of never called }
  claim never uses files except [
    io.Folder.open,
    digest.of_file,
    io.File.read_all,
    file_details.metadata_of,
    between_chunks,
  ]

  // It's this copy's vote, in this round.
  claim before io.Folder.open(_, file) {
    file == path_in_round(round, output_name(name))
      or file == path_in_round(round, failure_name(name))
  }

  // A disk that fails doesn't make a copy seem not to have voted.
  claim if succeeds {
    digest.of_file never failed
      and io.File.read_all never failed
      and file_details.metadata_of never failed
      and every io.Folder.open failed e { e.reason is :missing | :is_folder | :link | :not_file }
  }

  if open_vote(run, path_in_round(round, output_name(name))) is some(output) {
    return dated(:output(digest.of_file(output, between_chunks)), output)
  }

  failure = try open_vote(run, path_in_round(round, failure_name(name)))
  dated(:failure(failure.read_all(max_failure_bytes).utf8_lossy().trim()), failure)
}

// Only a regular file is a vote. Junk in its place counts against that copy, and stops no other.
fn open_vote(run: RunFolder, file: Str) -> io.File? {
  run.folder.open(file) catch io.Error { reason: :missing | :is_folder | :link | :not_file, .. } {
    return none
  }
}

// The kernel sets a file's ctime when it's renamed into place, and at any later change, and a copy
// can't backdate it. It's looked at after the file is read, so that it covers all that was read.
fn dated(take vote: Vote, file: io.File) -> Posting {
  Posting { vote, arrived: file_details.metadata_of(file).changed.moment() }
}
