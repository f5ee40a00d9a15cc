"""What the scripts here share: writing point files, starting the built server, and calling it."""
import json
import os
import subprocess
import time
import urllib.error
import urllib.request

MAX_POINTS = 200_000
MAX_FILE_BYTES = 16 << 20
HEADER = "point,easting,northing,elevation,code\n"
ROAD_CODES = [
    {"code": "wire", "kind": "off_ground_line"},
    {"code": "EP", "kind": "breakline"},
    {"code": "Tree", "kind": "off_ground_point"},
    {"code": "NG", "kind": "ground"},
]


def point_file(rows):
    return HEADER + "\n".join(rows)


def string_code(line, at, count, last="END"):
    """The code of a string's shot, which is number `at` of `count`. With no `last`, it's left unclosed."""
    marker = {0: "ST", count - 1: last}.get(at)
    return f"{line} {marker}" if marker else line


def start(**settings):
    server = subprocess.Popen([os.environ["PROGRAM"]], stdout=subprocess.PIPE, env=os.environ | settings)
    assert server.stdout.readline(), "the server didn't start"
    return server


class Member:
    token = None

    def __init__(self, name, by="/join"):
        login = {"name": name, "password": "a long password"}
        self.token = json.loads(self.call("POST", by, login)[1])["token"]

    def call(self, method, path, body=None):
        headers = {"content-type": "application/json" if isinstance(body, dict) else "text/csv"}
        if self.token:
            headers["authorization"] = f"Bearer {self.token}"
        text = json.dumps(body) if isinstance(body, dict) else body
        sent = text.encode() if isinstance(text, str) else text
        request = urllib.request.Request(os.environ["URL"] + path, sent, headers, method=method)
        try:
            with urllib.request.urlopen(request, timeout=120) as reply:
                return reply.status, reply.read()
        except urllib.error.HTTPError as refusal:
            return refusal.code, refusal.read()

    def get(self, path):
        status, body = self.call("GET", path)
        assert status == 200, (path, status, body)
        return json.loads(body)

    def new_job(self, interval=1):
        """Returns the job's path."""
        reply = self.call("POST", "/jobs", {"name": "Levee", "interval": interval})[1]
        return "/jobs/" + json.loads(reply)["id"]

    def upload(self, job, file, date="2027-01-04"):
        """Sends a day that has to be accepted, and returns its receipt."""
        status, body = self.call("PUT", f"{job}/days/{date}", file)
        assert status == 202, (date, status, body)
        return json.loads(body)

    def upload_and_wait(self, job, file, status="ready"):
        self.upload(job, file)
        self.wait_for(job, status)

    def wait_for(self, job, status, seconds=180):
        deadline = time.monotonic() + seconds
        while self.get(job)["status"] == "pending" and time.monotonic() < deadline:
            time.sleep(0.1)
        assert self.get(job)["status"] == status, self.get(job)
