// A region's status feed, which answers a GET with {"power_out": true, "observed_at": "…"}.
import backoff
import web
import ./connections
import ./region { Observation }

// An observation is under 100 bytes, so this leaves plenty of room for fields that we don't read.
const max_reply_bytes = 64 * 1024

// A call to a host name tries up to four of its addresses at once, and may be looking up more.
const open_files_for_name = 5

pub type Feed {
  pub readonly region: Text,
  // The most that a call to this feed has open at once.
  pub readonly open_files: Int where 1 <= it <= open_files_for_name,
  api: web.Client,
}

pub fn Feed.new(region: Str, url: Url) -> Feed {
  api = web.Client { site: web.site(url) }
  Feed { region, open_files: if has_numeric_host(url) { 1 } else { open_files_for_name }, api }
}

fn has_numeric_host(url: Url) -> Bool {
  Url.raw_parts(Str(url))?.host is some(host) and Url.host_kind(host) is some(:v4(_) | :v6(_, _))
}

// Asks until the feed gives an observation, or else fails with the last error by the task's
// deadline. The client's own retries wouldn't cover an answer that can't be read.
pub fn Feed.ask(self) -> Observation {
  // No reply can cost much time or memory, since every feed may send the same at once.
  claim before web.Client.request(_, _, call) { call.max_body <= 64 * 1024 }

  // An observation comes only from a call with that limit.
  claim never uses Http except [web.Client.request]
  claim if succeeds { web.Client.request returned _ }

  call = web.Request {
    headers: [("accept", "application/json")],
    max_body: max_reply_bytes,
    allow_close_delimited: true,
    decompress: true,
  }

  // An attempt may take all the time that's left, so a feed that's merely slow is still heard.
  api = web.Client { ..@api, timeout: forever, network: connections.network(forever) }
  var retries =
    backoff.Backoff.new(Int.max_value(), connections.first_retry_delay, connections.max_retry_delay)
  loop {
    return api.request("/", call).parse_json<Observation>() catch e {
      if retries.wait(at_least: e.wait()) { continue }
      fail e
    }
  }
}
