// The stored data, and the rules that every change to it has to pass.
import json { Json }
import server/saved_state { Tx }
import server/store

pub type Title = Text where 1 <= it.size <= 200
pub type ReadsPerStudent = Int where 1 <= it <= 5
pub type ReadersWanted = Int where 1 <= it <= 100
pub type RecentRounds = Int where 0 <= it <= 10

// What the teacher chooses for a round.
pub data Settings is Json {
  title: Title,
  reads_per_student: ReadsPerStudent = 1,
  readers_wanted: ReadersWanted = 2,  // A dataset that has fewer is short of readers.
  recent_rounds: RecentRounds = 1,    // A pairing from this many rounds back isn't repeated.
}

// Datasets are handed out only while a round is `exchanging`.
pub type Phase = collecting | exchanging | closed

pub data Round { settings: Settings, phase: Phase = :collecting }

pub type State {
  pub rounds: store.Table<Int, Round> = store.Table(),  // numbered from 1
}

pub State is store.Tables

pub const database = saved_state.Database<State>.new()

// The round that hasn't been closed, which can only be the latest.
pub fn State.current_round(self) -> Int? {
  latest = @rounds.size()
  round = try @rounds.get(latest)
  if round.phase is :closed { none } else { latest }
}

pub State is saved_state.Stored {
  keeps_members = true

  // This runs after every change, and nothing is saved if a rule is broken.
  fn rules(before: State, after: State, edit tx: Tx) {
    State { rounds } = after  // A new table won't compile until it's listed here.

    // Earlier rounds are then fixed history, which a hand-out can rely on.
    one_at_a_time = rounds.all_changes(before.rounds, (number, was, _) => match was {
      some(round) => round.phase is not :closed
      none => number == 1 or rounds.get(number - 1)?.phase == :closed
    })

    tx.guard_rule("only the latest round is open, and a closed one stays closed", one_at_a_time)
  }
}
