// These send the server raw requests, and stop it with a signal at a chosen moment.
import fake_net
import json
import system { FakeDisk, FakeEnv }
import tasks
import server/fakes { FakeSignal }
import ../main
import ../samples

with fake_net, Env = FakeEnv.new(), Fs, Disk, FileInfo, FileControl = FakeDisk.new()

// Runs the server beside `client`, until SIGTERM comes `stop_at_ms` into the test.
fn serve_until<T: Owned>(stop_at_ms: Int, client: concurrent fn() -> T) -> T {
  fakes.reset_process()
  with Signal = FakeSignal { at_ms: stop_at_ms } {
    (exit_code, result) = tasks.all(
      () => main.main(),
      () => {
        _ = tasks.sleep(1s)
        client()
      },
    )

    expect exit_code == 0
    result
  }
}

fn raw_request(route: Str, token: Str, body: Str) -> Text {
  headers = if token.is_empty() { "" } else { "authorization: Bearer {token}\r\n" }
  "{route} HTTP/1.1\r\nhost: 127.0.0.1\r\nconnection: close\r\ncontent-type: application/json\r\n"
    + "{headers}content-length: {body.size}\r\n\r\n{body}"
}

fn send(route: Str, token: Str, body: Str = "") -> Text {
  fakes.send_request(8080, raw_request(route, token, body), false, 0).0
}

fn field(reply: Str, name: Str) -> Text {
  json.parse(reply.cut_text("\r\n\r\n").1 else panic("no reply")).at(name).text()
}

// Returns a member's token, and the path of their job.
fn set_up() -> (Text, Text) {
  token = field(send("POST /join", "", `{"name":"ann","password":"a long password"}`), "token")
  (token, "/jobs/" + field(send("POST /jobs", token, `{"name":"Levee","interval":1}`), "id"))
}

test "an upload that's cut off between two rows isn't taken for a shorter day" {
  serve_until(10_000, () => {
    (token, job) = set_up()
    whole = raw_request("PUT {job}/days/2027-01-04", token, samples.file(samples.ridge))
    cut_off = whole.strip_suffix("4,100,0,12,TOB1 END\n") else panic("that's the last row")
    expect not fakes.send_request(8080, cut_off, true, 0).0.starts_with("HTTP/1.1 2")
    expect field(send("GET {job}", token), "status") == "empty"
  })
}

test "an upload that's accepted just as SIGTERM comes is regenerated after the restart" {
  began = Clock.monotonic()
  (token, job, reply) = serve_until(each(5_009..5_014), () => {
    (new_token, new_job) = set_up()
    _ = tasks.sleep(began + 5s - Clock.monotonic())
    (
      new_token,
      new_job,
      send("PUT {new_job}/days/2027-01-04", new_token, samples.file(samples.ridge)),
    )
  })

  serve_until(60_000, () => {
    status = field(send("GET {job}", token), "status")
    expect status == if reply.starts_with("HTTP/1.1 202") { "ready" } else { "empty" }
  })
}
