// What everything in a run's folder is called. README.md shows users the main files.
//
// Each `_name` is a bare name, within the folder that holds it. Only the `path_in` functions give
// paths, and those start at the run's folder.
import ./plan { Name }

// In the run's folder.
pub const plan_name = "plan.json"
pub const unfinished_plan_name = ".unfinished-vote-init"
pub const initial_state_name = "initial-state"
pub const wrappers_name = "wrappers"
pub fn round_name(round: Int) -> Text { "round-{round.zero_pad(6)}" }

// In the wrappers' folder.
pub fn lock_name(name: Name) -> Text { "{name}.lock" }
pub fn draft_name(name: Name) -> Text { "{name}.draft" }

// In a round's folder.
pub const deadline_name = "deadline.json"
pub const decision_name = "decision.json"
pub fn output_name(name: Name) -> Text { "{name}.output" }
pub fn failure_name(name: Name) -> Text { "{name}.failure" }

pub fn path_in_wrappers(name: Str) -> Text { "{wrappers_name}/{name}" }
pub fn path_in_round(round: Int, name: Str) -> Text { "{round_name(round)}/{name}" }

// The round whose folder would have exactly this name.
pub fn round_named(name: Str) -> Int? {
  round = try name.trim_prefix("round-").to_int()
  if name == round_name(round) { round } else { none }
}
