// Wakes a waiting wrapper when its round's folder may have changed.
import file_watch { TreeWatch }
import io
import tasks
import ./layout { round_name }
import ./run_folder { RunFolder }

// A watch doesn't report that a wrapper has died or that the clock was set.
const recheck_interval = 250ms

// For a wrapper with no watch. Until it notices a seal, the next round's time is running out.
const polling_interval = 10ms

// A watch only makes a wrapper react sooner, so it can do without, as when the machine has run out.
pub type RoundWatch { tree: TreeWatch? }

pub fn RoundWatch.new(run: RunFolder, round: Int) -> RoundWatch {
  RoundWatch { tree: try_to_watch(run, round) }
}

fn try_to_watch(run: RunFolder, round: Int) -> TreeWatch? {
  tree = file_watch.watch_tree("{run.path}/{round_name(round)}", []) catch _ { return none }

  // It can only be set by name, and a watch on another run would be worse than none.
  is_ours = is_at_its_path(run) catch _ { false }
  if is_ours { tree } else { none }
}

fn is_at_its_path(run: RunFolder) -> Bool {
  io.stat(run.path) is some(named) and run.folder.stat() is some(own) and named.is_same_file(own)
}

pub fn RoundWatch.wait(edit self, longest: Duration) {
  if edit @tree is some(tree) {
    _ = tasks.limit_waits(min(longest, recheck_interval), () => tree.next()) catch _ {
      @tree = none
    }
  } else {
    _ = tasks.sleep(min(longest, polling_interval))
  }
}
