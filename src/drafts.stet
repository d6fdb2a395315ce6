// All that a wrapper adds to a run, whether it's a file or a round's folder, is first made whole as
// a draft, and then renamed into place unless its name is taken. So the first to get there stands.
//
// `save_new` won't do, since a wrapper that froze halfway would keep all the others out. Nor will
// making a folder in place, since a wrapper that froze just before could add it to another run.
import file_details
import io
import system
import ./layout { draft_name }
import ./presence { CopyLock }

// A copy has one draft at a time, beside its lock.
pub type Draft { lock: read CopyLock }

pub fn of_file(lock: CopyLock, contents: [u8]) -> Draft {
  discard(lock)  // A kill may have left one.
  lock.folder.stage(draft_name(lock.name), contents, at: draft_name(lock.name))
  Draft { lock }
}

pub fn of_folder(lock: CopyLock) -> Draft {
  discard(lock)
  lock.folder.make_folders(draft_name(lock.name), durable: false)
  Draft { lock }
}

fn discard(lock: CopyLock) { lock.folder.remove(draft_name(lock.name), durable: false) }

// Returns false if the name was taken, and then the draft is discarded.
//
// A `durable` rename begins by syncing the draft, which takes time. A file's draft is on the disk
// already, so it can do with `sync_rename` afterward.
pub fn Draft.rename_into(self, destination: io.Folder, name: Str, durable: Bool = false) -> Bool {
  @lock.folder.rename_new(
    draft_name(@lock.name),
    name,
    durable,
    into: destination,
  ) catch io.Error { reason: :exists, .. } {
    discard(@lock)
    return false
  }

  true
}

pub fn Draft.sync_rename(self, destination: io.Folder) {
  destination.sync()
  @lock.folder.sync()  // Or a power cut could leave the draft as a second name.
}

// The draft's ctime.
pub fn Draft.changed(self) -> Moment {
  file_details.metadata_of(@lock.folder.open(draft_name(@lock.name))).changed.moment()
}

// A ctime can't be set, but setting another of the file's times renews it.
pub fn Draft.touch(self, modified: Moment) {
  claim never uses files except [file_details.set_metadata]
  claim before file_details.set_metadata(path: touched) { touched == draft_name(@lock.name) }

  draft = draft_name(@lock.name)
  file_details.set_metadata(@lock.folder, draft, modified: system.FileTime.of(modified))
}

// Whether `from` is this copy's draft, and is on the disk with all of `contents`.
pub spec fn is_saved_draft(from: Str, lock: CopyLock, contents: [u8]) -> Bool {
  from == draft_name(lock.name)
    and io.Folder.stage(data: contents, at: from, durable: true) returned _
}

// Whether each folder that a draft went into has been synced since.
pub spec fn are_renames_synced() -> Bool {
  after io.Folder.rename_new(into: target) returned _ {
    any io.Folder.sync(synced, below) returned _ {
      target is some(destination) and identical(synced, destination) and below == ""
    }
  }
}
