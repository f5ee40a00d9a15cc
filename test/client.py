"""What the scripts here share: starting the built server, and calling it."""
import json
import os
import subprocess
import time
import urllib.error
import urllib.request

MAX_POINTS = 200_000
MAX_FILE_BYTES = 16 << 20
HEADER = "point,easting,northing,elevation,code\n"
ROAD_CODES = [
    {"code": "wire", "kind": "off_ground_line"},
    {"code": "EP", "kind": "breakline"},
    {"code": "Tree", "kind": "off_ground_point"},
    {"code": "NG", "kind": "ground"},
]


def start(**settings):
    server = subprocess.Popen([os.environ["PROGRAM"]], stdout=subprocess.PIPE, env=os.environ | settings)
    assert server.stdout.readline(), "the server didn't start"
    return server


class Member:
    token = None

    def __init__(self, name, by="/join"):
        login = {"name": name, "password": "a long password"}
        self.token = json.loads(self.call("POST", by, login)[1])["token"]

    def call(self, method, path, body=None):
        headers = {"content-type": "application/json" if isinstance(body, dict) else "text/csv"}
        if self.token:
            headers["authorization"] = f"Bearer {self.token}"
        text = json.dumps(body) if isinstance(body, dict) else body
        sent = text.encode() if isinstance(text, str) else text
        request = urllib.request.Request(os.environ["URL"] + path, sent, headers, method=method)
        try:
            with urllib.request.urlopen(request, timeout=120) as reply:
                return reply.status, reply.read()
        except urllib.error.HTTPError as refusal:
            return refusal.code, refusal.read()

    def get(self, path):
        status, body = self.call("GET", path)
        assert status == 200, (path, status, body)
        return json.loads(body)

    def new_job(self, interval=1):
        """Returns the job's path."""
        reply = self.call("POST", "/jobs", {"name": "Levee", "interval": interval})[1]
        return "/jobs/" + json.loads(reply)["id"]

    def wait_for(self, job, status, seconds=180):
        deadline = time.monotonic() + seconds
        while self.get(job)["status"] == "pending" and time.monotonic() < deadline:
            time.sleep(0.1)
        assert self.get(job)["status"] == status, self.get(job)
