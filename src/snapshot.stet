// Reads a pending job for its regeneration. These lookups don't ask who they're for, so they have
// to stay private, where no route can call them.
part of regeneration

// A job and its days, as they were at one moment.
data Snapshot { job: Job, days: List<Day> }

fn pending_snapshot(state: State, id: Str) -> Snapshot? {
  claim (result is not none) == (state.jobs.row(id)?.results is some(:pending))

  // It has all of that job's days, and no others.
  claim if result is some(snapshot) {
    state.jobs.row(id) == snapshot.job
      and (every day in snapshot.days {
        state.uploads.row((id, day.date)) is not none
          and state.shots.row((id, day.date)) == day.shots
      })
      and every date: Date {
        if state.uploads.row((id, date)) is not none {
          any day in snapshot.days { day.date == date }
        }
      }
  }

  // Each comes once, in order of date.
  claim if result is some(snapshot) {
    every i in 1..snapshot.days.size { snapshot.days[i - 1].date < snapshot.days[i].date }
  }

  job = try state.jobs.get(id)
  if job.results is not :pending { return none }
  keys = state.uploads.keys_in(:under(id))
  prove every key in keys { key.0 == id }

  var days = List<Day>()
  for done, key in keys {
    invariant days.size == done and every at, day in days {
      keys[at] == (id, day.date) and state.shots.row(keys[at]) == day.shots
    }

    shots = state.shots.get(key) else panic("each day has its shots")
    days.push(Day { date: key.1, shots })
  }

  Snapshot { job, days }
}

fn pending_job(id: Str) -> Job? {
  job = try database.state().jobs.get(id)
  if job.results is :pending { job } else { none }
}
