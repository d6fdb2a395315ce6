// What one faulty copy leaves in the run's folder mustn't stop the sound ones.
import file_details
import io
import server/scenarios { HostProcess, main_host, run_command, wait, write_file }
import ./rehearsal {
  agreed_state, all_exit_with, babble, deadline_of, make_unreadable, record_text, shown, start_copy,
  tamper, wait_until, with_run,
}

with scenarios

test "an unreadable vote from a copy on probation stops nobody" {
  with_run("a b c", 3, () => {
    sound = [start_copy("a", "ok slow"), start_copy("b", "ok slow")]
    _ = start_copy("c", "wrong")
    wait(600ms)
    make_unreadable("run/round-000002/c.output")
    expect all_exit_with(0, sound) and agreed_state() == "0123"
  })
}

test "junk in the place of one copy's lock stops no other" {
  with_run("a b c", 2, () => {
    tamper(() => io.make_folders("run/wrappers/c.lock"))
    expect all_exit_with(0, [start_copy("a"), start_copy("b")])
  })
}

type Place = output | failure | lock
type Mess = unreadable_file | folder | unreadable_folder | link

// Spoils one of the files that c's wrapper would write in round 2.
fn spoil(place: Place, mess: Mess) {
  path: Path = match place {
    :output => "run/round-000002/c.output"
    :failure => "run/round-000002/c.failure"
    :lock => "run/wrappers/c.lock"
  }

  tamper(() => {
    match mess {
      :unreadable_file => io.save("run/mess", "012")
      :folder | :unreadable_folder => io.make_folders("run/mess/inner")
      :link => file_details.make_symlink("a.output", "run/mess")
    }

    if mess is :unreadable_file { file_details.chmod("run/mess", 0) }
    io.remove(path)
    io.rename("run/mess", path, durable: false)
    if mess is :unreadable_folder { file_details.chmod(path, 0) }
  })
}

// Returns the wrappers of a and b. They're in round 2, where c has died without voting.
fn start_without_c(is_on_probation: Bool, b_behaves: Str) -> List<HostProcess> {
  others: List<HostProcess> = [start_copy("a", "ok slow"), start_copy("b", "ok {b_behaves}")]
  c = start_copy("c", if is_on_probation { "wrong hang" } else { "ok hang" })
  wait(500ms)
  c.signal(:kill)
  others
}

test "whatever is wrong with one copy's files, the other two outvote it" {
  with_run("a b c", 3, () => {
    sound = start_without_c(each(true, false), "ok")
    if each(true, false) {
      main_host().edit_disk((edit disk) => { disk.max_watches = 1 })
    }

    spoil(each(Place.all), each(Mess.all))

    expect all_exit_with(0, sound) and agreed_state() == "0123"
    expect run_command("record run").exit_code == 0
  })
}

test "whatever is wrong with a vote that's late or on probation, a split round still halts" {
  with_run("a b c", 3, () => {
    is_late = each(true, false)
    split = start_without_c(not is_late, "wrong")
    if is_late {
      wait(1s)
      for process in split { process.signal(:stop) }
      wait_until(deadline_of(2) + 1s)
    }

    spoil(each(Place.all), each(Mess.all))
    for process in split { process.signal(:cont) }
    expect all_exit_with(1, split) and run_command("record run").exit_code == 1
  })
}

fn mend_vote() {
  tamper(() => file_details.chmod("run/round-000002/c.output", 0o644))
}

test "an unreadable vote only excludes its copy if it stays so until the deadline" {
  with_run("a b c", 2, () => {
    sound = start_without_c(false, "ok")
    spoil(:output, :unreadable_file)
    is_mended_in_time = each(true, false)
    wait_until(deadline_of(2) + if is_mended_in_time { -300ms } else { 300ms })
    mend_vote()

    expect all_exit_with(0, sound)
    expect record_text().lines().last()
      == if is_mended_in_time {
        "  c voted {shown("012")}"
      } else {
        "  c cast an unreadable vote (access is denied): EXCLUDED, reloads the agreed state, "
          + "2 rounds to serve [read since: voted {shown("012")}]"
      }
  })
}

test "a round doesn't halt while an unreadable vote might make a majority" {
  with_run("a b c", 2, () => {
    split = start_without_c(false, "wrong")
    spoil(:output, :unreadable_file)
    expect all_exit_with(2, split)
    expect run_command("record run").exit_code == 3
    expect record_text().ends_with("c cast an unreadable vote (access is denied)")
  })
}

test "a huge vote from a copy on probation doesn't make the others late in the next round" {
  with_run("a b c", 3, () => {
    sound = [start_copy("a", "ok 1800 1800"), start_copy("b", "ok 1800 1800")]
    _ = start_copy("c", "wrong babble")
    expect all_exit_with(0, sound) and agreed_state() == "0123"
    expect record_text().contains("voted {shown(babble())}")
  })
}

test "no vote, whenever it comes, takes time from a sound copy's next round" {
  with_run("a b c", 3, () => {
    // b finishes round 2 a little after a, so it's still reading when a seals.
    sound = [start_copy("a", "ok 1500 1850"), start_copy("b", "ok {each(1600, 1750)} 1850")]
    _ = start_copy("c", each("ok hang", "wrong hang"))
    wait(500ms)
    wait_until(deadline_of(2) + each(-1s, -400ms, 0s))
    write_file("run/round-000002/c.{each("output", "failure")}", babble())
    expect all_exit_with(0, sound)
    expect sound.all(process => not process.stdout().contains("EXCLUDED"))
  })
}
