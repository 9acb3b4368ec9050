import error

fn publish_sample() {
  publisher = Publisher { api: web.Client { site: web.site("https://news.example/notice") } }
  publisher.publish(Notice.of(7, Moment.epoch(), []), 10s)
}

test "a retry sends the same notice, with the same number" {
  failure = each(web.reply(each(408, 429, 500, 502, 503, 504)), web.SendResult.timed_out)
  var http = web.FakeHttp { replies: [failure, failure, web.reply(204)] }
  with Http = edit http { publish_sample() }
  expect http.sent.size == 3
  expect http.sent.all(sent => sent.method == "PUT" and sent.body == http.sent[0].body)
  expect http.sent[0].body.starts_with(`{"sequence":7,`)
}

test "a notice that's refused isn't sent again" {
  var http = web.FakeHttp { replies: [web.reply(each(401, 409))] }
  with Http = edit http { expect publish_sample() fails error.Error { .. } }
  expect http.sent.size == 1
}

test "retries go on until the deadline" {
  var http = web.FakeHttp { replies: List.filled(100, web.reply(503)) }
  started = Clock.monotonic()
  with Http = edit http { expect publish_sample() fails error.Error { .. } }
  expect 8s <= Clock.monotonic() - started <= 10s
}
