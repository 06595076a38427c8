// Helpers that run a command through a kill, a power cut or a failing disk.
import random
import server/scenarios
import ./scenes { ballast, cut_power }

// An entry makes about 15 changes to the disk, and 40 with a recovery and a checkpoint.
pub type Changes = Int where 0 <= it <= 45
pub type Failing = Int where 1 <= it <= 6
pub type Seed = Int where 0 <= it <= 9

// Each comes after that many changes. A power cut that's too late for the command follows it.
pub type Mishap = killed(Changes) | power_cut(Changes, Seed) | bad_disk(Changes, Failing)

pub fn draw_mishap(edit rng: random.Rng) -> Mishap {
  after = rng.below(if rng.below(2) == 0 { 17 } else { 46 })
  match rng.below(3) {
    0 => :killed(after)
    1 => :power_cut(after, rng.below(10))
    else => :bad_disk(after, 1 + rng.below(6))
  }
}

// What the officer can tell from one try at an entry.
pub type Told = recorded | not_recorded | nothing

pub fn try_entry(command: Str, mishap: Mishap) -> Told {
  ship = scenarios.main_host()
  earlier_changes = ship.edit_disk(disk => {
    match mishap {
      :killed(after) => disk.snapshot_at = after
      :power_cut(after, _) => disk.power_loss_after = after
      :bad_disk(after, failing) =>
        disk.failing_changes = List.filled(1, Int(after)) + List.filled(failing - 1, 0)
    }

    disk.changes_tried
  })

  exit_code = ballast(command).exit_code
  expect exit_code is 0 | 1 | 3 | 4
  changes = ship.edit_disk(disk => disk.changes_tried) - earlier_changes

  // The simulated command runs on after a crash, but nobody would have seen what it said.
  match mishap {
    :killed(after) => {
      ship.edit_disk(disk => {
        disk = disk.at_snapshot()
        disk.snapshot_at = -1
      })

      if changes > after { return :nothing }
    }
    :power_cut(after, seed) => {
      cut_power(seed)
      if changes > after { return :nothing }
    }
    :bad_disk(_, _) => ship.edit_disk(disk => disk.failing_changes.clear())
  }

  match exit_code {
    0 => :recorded
    4 => :nothing
    else => :not_recorded
  }
}
