// Passes the start of each step's standard error on to its wrapper's.
//
// One task reads from the step and another writes to the log, so that a log that nobody is reading
// holds up neither the step nor its vote.
import error
import exec
import net
import tasks

// The log may be on the disk that the sound copies share.
const max_bytes_per_step = 1024 * 1024

// What the log hasn't taken yet is held in memory. Past this much, a step gets no share at all.
const max_backlog_bytes = 16 * max_bytes_per_step

const chunk_bytes = 64 * 1024
const backlog_changed = tasks.Notify.new()

shared port Backlog = Chunks { add, oldest, remove_oldest, size }
default Backlog = Chunks {}

type Chunks { waiting: Deque<List<u8>> = Deque(), total_bytes: Int = 0 }

fn Chunks.add(edit self, chunk: [u8]) {
  @waiting.push_back(chunk)
  @total_bytes += chunk.size
  backlog_changed.wake_all()
}

fn Chunks.oldest(self) -> List<u8>? { @waiting.first() }

fn Chunks.remove_oldest(edit self) {
  written = @waiting.pop_front() else panic("only the writer removes a chunk")
  @total_bytes -= written.size
  backlog_changed.wake_all()
}

fn Chunks.size(self) -> Int { @total_bytes }

// Writes the log while `work` runs steps, and afterward until it's done or stalls for `patience`.
pub fn write_during<R, E>(patience: Duration, work: fn() -> R fails E) -> R {
  tasks.cancel_when(() => {
    outcome = work() catch e {
      wait_until_written(patience)
      fail e
    }

    wait_until_written(patience)
    outcome
  }, write_backlog)
}

fn wait_until_written(patience: Duration) {
  while Backlog.size() > 0 and backlog_changed.wait(patience) is :woke {}
}

// A log that's closed or full loses what it's sent, which is no fault of the step's.
fn write_backlog() {
  // `Stderr.write` is a last resort, since it blocks every task, even the one that stops the step.
  stream = Exec.standard_stream(:error)
  while backlog_changed.wait_for_item(() => Backlog.oldest()) is :ok(chunk) {
    if stream is :ok(log) { _ = Net.write(log, chunk) } else { _ = Stderr.write(chunk) }
    Backlog.remove_oldest()
  }
}

// How much more of one step's standard error may be passed on.
type Share { round: Int, bytes_left: Size, is_exceeded: Bool = false }

fn Share.pass_on(edit self, chunk: [u8]) {
  if @is_exceeded { return }
  kept = chunk.first_items(@bytes_left)
  Backlog.add(kept)
  @bytes_left -= kept.size
  if kept.size < chunk.size {
    @is_exceeded = true
    Backlog.add("\nvote: round {@round}: the rest of the step's standard error was dropped\n")
  }
}

// Calls `run_step` with the stream that the step is to have as its standard error.
pub fn capture<R: Owned, E>(round: Int, run_step: fn(exec.Stdio) -> R fails E) -> R {
  (from_step, to_wrapper) = match Exec.pipe() {
    :ok(read_end, write_end) => (read_end, write_end)
    :failed(reason) => fail error.other("the step's standard error can't be opened: {reason}")
  }

  bytes_left: Size = if Backlog.size() < max_backlog_bytes { max_bytes_per_step } else { 0 }
  var share = Share { round, bytes_left }
  outcome = tasks.cancel_when_with(
    edit share,
    () => run_step(:conn(to_wrapper.id())),
    (edit own) => {
      var chunk = List<u8>()
      while Net.read(from_step, edit chunk, chunk_bytes) is :ok(_) {
        own.pass_on(chunk)
        chunk.clear()
      }
    },
  )

  // This doesn't wait for the pipe to close, since the step may have handed it to another program.
  var tail = List<u8>()
  while not share.is_exceeded
      and Net.read_some(from_step, edit tail, chunk_bytes) is :ok(size)
      and size > 0 {
    share.pass_on(tail)
    tail.clear()
  }

  outcome
}
