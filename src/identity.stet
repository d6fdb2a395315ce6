// Tells a run from any other that its folder may hold later, even one with the same plan and seed.
import io
import ./digest { Digest }
import ./layout { plan_name }

// A run is known by its plan's file. That's kept open, so that no other file can get its inode.
pub type Identity { _file: io.File, opened: io.Stat, contents: Digest }

// Also returns what the plan's file holds.
pub fn of_run_in(folder: io.Folder) -> (Identity, List<u8>) {
  file = folder.open(plan_name)
  opened = file.stat()
  saved = file.read_all()
  (Identity { _file: file, opened, contents: digest.of(saved) }, saved)
}

pub fn Identity.is_in(self, folder: io.Folder) -> Bool {
  claim if succeeds and result {
    last io.Folder.stat(path: plan_name) returned some(found)
      and found.device == @opened.device
      and found.inode == @opened.inode
  }

  found = folder.stat(plan_name) else return false
  if not found.is_same_file(@opened) { return false }

  // Touching the plan makes no new run, but copying another over it does.
  found == @opened or digest.of(folder.read(plan_name)) == @contents
}
