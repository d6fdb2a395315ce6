part of run_folder

// Notices that a run has been replaced or pruned. Each check is named for when to make it.
//
// A missing decision is only known to have been deleted if a later round has begun. Listing the
// run's folder always finds such a round, but gets slower as the run grows. So a check that's made
// in every round looks for signs first, and only one that's made as the run ends always lists.

// A folder's links are its own name, its dot, and one for each folder in it, such as the wrappers'.
const links_without_rounds = 3

// If this succeeds, all that was read or opened before it belongs to this run.
fn RunFolder.check_not_replaced(self) {
  if not @own.is_in(@folder) {
    fail error.other("the run in {@folder.name} has been removed or replaced")
  }
}

// There's no use in waiting on once the round's folder can't be opened, or isn't this run's.
pub fn RunFolder.check_while_waiting(self, round: Int) {
  check_can_open(@folder, round_name(round))
  @check_not_replaced()
}

fn check_can_open(folder: io.Folder, name: Str) { _ = folder.subfolder(name) }

fn RunFolder.check_on_missing_decision(self, round: Int) { @refuse_if_deleted(round, :by_signs) }

fn RunFolder.check_before_seal(self, proposal: Decision) {
  // A wrapper that froze just as it opened a round may have made a deleted one's folder again. That
  // hides the signs of later rounds, but on its own there, it can only propose a halt.
  search: Search = if proposal.outcome is :halted { :by_listing } else { :by_signs }
  @refuse_if_deleted(proposal.round, search)
}

// Fails with the real cause of a wrapper's error, if its run was replaced, or if the others have
// gone on and the round that it was playing has been deleted.
pub fn RunFolder.check_after_error(self, round_in_play: Int?) {
  if round_in_play is some(round) {
    @refuse_if_deleted(round, :by_listing) catch e {
      @check_not_replaced()  // Or what was listed may be another run.
      fail e
    }
  }

  @check_not_replaced()
}

// How to look for a later round.
type Search = by_signs | by_listing

fn RunFolder.refuse_if_deleted(self, round: Int, search: Search) {
  // The decision is looked for last, since the others may seal and go on at any moment.
  if @has_later_round(round, search) and not @is_sealed(round) {
    file = path_in_round(round, decision_name)
    fail damaged(@folder, file, "it's gone, though a later round has begun")
  }
}

fn RunFolder.has_later_round(self, round: Int, search: Search) -> Bool {
  match search {
    :by_listing => round < last_round_in(@folder, @plan)
    :by_signs => round < @last_round_at_start
      or @has_next_round(round)
      or (@may_have_unseen_rounds(round) and round < last_round_in(@folder, @plan))
  }
}

// Whether rounds may have been added since the newest one that a reader of `round` knows of.
fn RunFolder.may_have_unseen_rounds(self, round: Int) -> Bool {
  top = file_details.metadata_of(@folder)
  has_folder = @folder.exists(round_name(round))
  newest = if has_folder { round } else { round - 1 }

  // If this round has no deadline, it's being opened. If the one before has none, it's deleted.
  began = @folder.stat(path_in_round(newest, deadline_name))?.modified else return not has_folder

  // Adding a round changes the run's folder, so if that hasn't changed since, none was added.
  if top.modified <= began { return false }

  // A step's scratch files change it too, but they don't add to its links, as each round does.
  if top.links != links_without_rounds + newest { return true }

  // The links would also add up if as many rounds had been deleted as added. But the others wait
  // for a running wrapper, so they can't have gone on without it until a deadline has passed.
  Clock.now() >= began.moment() + @plan.deadline
}

// The latest of the run's rounds that has a folder, or 0 if none has.
fn last_round_in(folder: io.Folder, plan: Plan) -> Int {
  rounds = folder.list_names().filter_map(name => round_named(name))
  rounds.filter(round => round <= plan.rounds).max() else 0
}
