import error
import tasks
import time

const outage = `{"power_out": true, "observed_at": "2027-03-01T10:00:00+01:00", "crews": 4}`

fn ask_north() -> Observation {
  tasks.limit_waits(10s, () => Feed.new("north", "https://north.example/status").ask())
}

test "an observation is read, whatever its time zone and other fields" {
  var http = web.FakeHttp { replies: [web.reply(200, outage)] }
  with Http = edit http {
    seen = ask_north()
    expect seen.power_out and seen.observed_at == time.parse("2027-03-01T09:00:00Z")
  }
}

test "a failure of any kind is retried, and is never taken for good service" {
  failure = each(
    web.reply(500),
    web.reply(404, `{"power_out": false, "observed_at": "2027-03-01T09:00:00Z"}`),
    web.reply(200, "<html>"),
    web.reply(200, `{"observed_at": "2027-03-01T09:00:00Z"}`),
    web.reply(200, `{"power_out": null, "observed_at": "2027-03-01T09:00:00Z"}`),
    web.reply(200, `{"power_out": false}`),
    web.reply(200, `{"power_out": false, "observed_at": "2027-03-01T09:00:00"}`),
    web.SendResult.timed_out,
  )
  var http = web.FakeHttp { replies: [failure, failure, web.reply(200, outage)] }
  with Http = edit http { expect ask_north().power_out }
  expect http.sent.size == 3
}

test "a reply of 64 KiB is read, and a larger one is retried" {
  (size, calls) = each((65_536, 1), (65_537, 2))
  var http = web.FakeHttp {
    replies: [web.reply(200, outage.pad_end(size)), web.reply(200, outage)],
  }

  with Http = edit http { expect ask_north().power_out }
  expect http.sent.size == calls
}

test "retries slow down, and go on until the deadline" {
  var http = web.FakeHttp {}
  started = Clock.monotonic()
  with Http = edit http { expect ask_north() fails error.Error { cause: :missing, .. } }
  expect 8s <= Clock.monotonic() - started <= 10s
  expect 7 <= http.sent.size <= 13
}

test "a feed that asks for a wait past the deadline is left alone" {
  var http = web.FakeHttp { replies: [web.reply(429, "", [("retry-after", "60")])] }
  with Http = edit http { expect ask_north() fails error.Error { .. } }
  expect http.sent.size == 1
}

test "only a feed with a numeric address is counted as one open file" {
  expect Feed.new("a", "http://192.0.2.1:8080/status").open_files == 1
  expect Feed.new("a", "https://[2001:db8::1]/status").open_files == 1
  expect Feed.new("a", "https://north.example/192.0.2.1").open_files == 5
}
