"""What the scripts on an earlier version's data share. Each archive in stored/ has one job of Ann's."""
import hashlib
import pathlib
import tarfile


def unpack(archive_name):
    with tarfile.open(pathlib.Path(__file__).parent / "stored" / archive_name) as archive:
        archive.extractall()


def unchanged_job(member, old_results):
    """Checks that the job is ready at revision 1 with those results, and returns its path.

    `old_results` has what the earlier version answered, by the start of each answer's SHA-256.
    """
    [summary] = member.get("/jobs")["jobs"]
    assert (summary["status"], summary["revision"]) == ("ready", 1), summary
    job = "/jobs/" + summary["id"]
    for name, digest in old_results.items():
        assert hashlib.sha256(member.call("GET", f"{job}/{name}")[1]).hexdigest()[:16] == digest, name
    return job
