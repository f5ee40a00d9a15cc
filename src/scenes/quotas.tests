// What happens when an owner's files reach QUOTA or MAX_FILES.
import server/scenarios { TestClient, becomes_true }
import ../samples { ridge, road }
import ./helpers {
  column, is_soon_ready, new_job, put_codes, road_codes, sign_up, standard_codes, upload,
  with_settings,
}

test "an upload that doesn't fit the quota gets 403, and its job stays empty" with scenarios {
  with_settings(["QUOTA=50"], () => {
    ann = sign_up("ann")
    job = new_job(ann)
    expect upload(ann, job, 4, ridge).status() == 403
    expect ann.get(job).text_at("status") == "empty"
  })
}

test "an upload that would be one file too many gets 507, and isn't listed" with scenarios {
  with_settings(["MAX_FILES=1"], () => {
    ann = sign_up("ann")
    job = new_job(ann)
    expect upload(ann, job, 4, ridge).status() == 202
    expect upload(ann, job, 5, ridge).status() == 507
    expect column(ann.get("{job}/days"), "days", "date") == "2027-01-04"
  })
}

fn expect_over_quota(client: TestClient, job: Str) {
  expect becomes_true(20s, () => client.get(job).text_at("status") == "failed")
  expect client.get(job).text_at("failure") == "over_quota"
}

test "results that don't fit the quota fail the job, until it's changed" with scenarios {
  with_settings(["QUOTA=2000"], () => {
    ann = sign_up("ann")
    job = new_job(ann)
    _ = ann.patch(job, `{"interval":0.01}`)
    expect upload(ann, job, 4, ridge).status() == 202
    expect_over_quota(ann, job)
    expect ann.get("{job}/contours").text_at("error") == "failed"

    _ = ann.patch(job, `{"interval":1}`)
    expect is_soon_ready(ann, job)
  })
}

test "results that would be too many files fail the job, until it's changed" with scenarios {
  with_settings(["MAX_FILES=4"], () => {
    ann = sign_up("ann")
    job = new_job(ann)
    for date in [4, 5] { expect upload(ann, job, date, ridge).status() == 202 }
    expect_over_quota(ann, job)

    expect ann.delete("{job}/days/2027-01-05").status() == 204
    expect is_soon_ready(ann, job)
  })
}

test "only a job with something off the ground needs a fourth file for its results" with scenarios {
  with_settings(["MAX_FILES=4"], () => {
    ann = sign_up("ann")
    job = new_job(ann)
    _ = put_codes(ann, job, road_codes)
    _ = upload(ann, job, 4, road)
    expect_over_quota(ann, job)
    expect ann.get("{job}/off-ground").text_at("error") == "failed"

    _ = put_codes(ann, job, standard_codes)
    expect is_soon_ready(ann, job)
  })
}

type SmallQuota = Int where 1 <= it <= 2_000
type FewFiles = Int where 1 <= it <= 10

// Two jobs of two days each take ten files, and about 1,600 bytes.
test "no quota leaves a job pending" (bytes: SmallQuota, files: FewFiles) with scenarios {
  with_settings(["QUOTA={bytes}", "MAX_FILES={files}"], () => {
    ann = sign_up("ann")
    for job in [new_job(ann), new_job(ann)] {
      for date in [4, 5] {
        if upload(ann, job, date, ridge).status() != 202 { continue }
        expect becomes_true(90s, () => ann.get(job).text_at("status") != "pending")
        summary = ann.get(job)
        expect summary.text_at("status") == "ready" or summary.text_at("failure") == "over_quota"
      }
    }
  })
}
