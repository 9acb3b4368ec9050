// The publishing service. It takes a notice by PUT, and shows it unless it already has one with a
// greater sequence number, which it refuses with 409. Only the service can enforce that order,
// since a request that we've given up on may still reach it later.
import json
import web
import ./connections
import ./notice { Notice }

pub type Publisher { api: web.Client }

pub fn Publisher.from_env() -> Publisher {
  Publisher { api: web.from_env(url: "PUBLISHER_URL", bearer: "PUBLISHER_TOKEN") }
}

// Sends the notice, and sends the very same bytes again after each failure that may pass, until
// `deadline`. Fails unless the service says that it has the notice.
pub fn Publisher.publish(self, issued: Notice, deadline: Duration) {
  // There is one request, which the client repeats, and its body is this notice.
  claim web.Client.request.calls.size <= 1
  claim before web.Client.request(_, _, call) {
    call.method == "PUT" and call.body is :json(body) and json.spells(body.bytes, issued)
  }

  claim if succeeds { web.Client.request returned _ }

  retry = web.Retry {
    max_attempts: Int.max_value(),
    statuses: [408, 429, 500, 502, 503, 504],
    first_delay: connections.first_retry_delay,
    max_delay: connections.max_retry_delay,
    time_limit: deadline,
    budget: false,
  }

  api = web.Client { ..@api, timeout: deadline, retry, network: connections.network(deadline) }
  body = json.encode(issued)
  _ = api.request("/", web.Request { method: "PUT", body: :json(body) })
}
