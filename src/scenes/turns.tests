// Members take turns at the workers, after a restart too.
import tasks
import server/scenarios { TestClient, becomes_true, count_writes_containing, set_disk_fault, start }
import ../samples { ridge_on }
import ./helpers { Stop, is_soon_ready, new_job, sign_up, stop, upload, with_server }

// A job, and the member who changes it.
data Work { job: Text, member: TestClient }

fn Work.is_ready(self) -> Bool { @member.get(@job).text_at("status") == "ready" }

fn Work.change_interval(self) {
  expect @member.patch(@job, `{"interval":0.5}`).status() == 200
}

// The slow disk holds up the backlog's regenerations, and `last` is changed after all of those.
fn queue_behind(backlog: [Work], last: Work) {
  for work in backlog + [last] {
    _ = upload(work.member, work.job, 4, ridge_on(if work.job == last.job { 2 } else { 1 }))
    expect is_soon_ready(work.member, work.job)
  }

  set_disk_fault(:slow(200ms))
  tasks.each_index(backlog.size, at => backlog[at].change_interval())
  last.change_interval()
}

// How many of those regenerations have begun to save a ridge on that line. This takes no time.
fn count_saved(line: Int) -> Int {
  count_writes_containing(`{"revision":2,"breaklines":[{"day":"2027-01-04","line":"TOB` + "{line}")
}

// Stops the server and starts it again, and returns how many of the backlog then go before the
// last.
fn jobs_waited_for(how: Stop) -> Int {
  stop(how)
  before = count_saved(1)
  expect count_saved(2) == 0
  start([])
  expect becomes_true(10m, () => count_saved(2) > 0)
  count_saved(1) - before
}

test "after a restart, a member's job doesn't wait for all of another's older ones" with scenarios {
  with_server(() => {
    (ann, bob) = (sign_up("ann"), sign_up("bob"))
    anns = List.filled_by(12, _ => Work { job: new_job(ann), member: ann })
    bobs = Work { job: new_job(bob), member: bob }
    queue_behind(anns, bobs)
    expect jobs_waited_for(each(Stop.all)) < 4
    expect becomes_true(10m, () => bobs.is_ready() and anns.all(work => work.is_ready()))
  })
}

// Bob changes one job, and one or two others change the rest. Any of them may own any of the jobs.
test "after a restart, it's the turn of who changed a job, whoever owns it and however old it is"
    with scenarios {
  set_time_limit(5m)
  with_server(() => {
    names = ["ann", "cy", "bob"]
    members = names[..].map(name => sign_up(name))
    (first_owner, owner_count) = each((0, 1), (2, 1), (0, 3))
    busy_count = each(1, 2)
    var backlog = List.filled_by(16, at => {
      owner = first_owner + at % owner_count
      job = new_job(members[owner])
      for other, name in names {
        if other != owner {
          expect members[owner].put("{job}/surveyors/{name}", "").status() == 204
        }
      }

      Work { job, member: members[at % busy_count] }
    })

    bobs = Work { job: backlog.remove(each(0, 8, 15)).job, member: members[2] }
    queue_behind(backlog, bobs)
    expect jobs_waited_for(:kill) < 2 + 2 * busy_count
  })
}
