import system { FakeDisk }
import ./layout { wrappers_name }

test "a copy has one wrapper at a time" with Fs, Disk, FileInfo, FileControl = FakeDisk.new() {
  run = io.Folder.open_or_create("run")
  expect not is_running(run, "a")

  run.make_folders(wrappers_name)
  held = acquire(run.subfolder(wrappers_name), "a")
  expect is_running(run, "a") and not is_running(run, "b")
  expect acquire(run.subfolder(wrappers_name), "a") fails e and "{e}".contains("already running")

  _ = take held
  expect not is_running(run, "a")
  expect acquire(run.subfolder(wrappers_name), "a").name == "a"
}
