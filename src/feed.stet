// A region's status feed, which answers a GET with {"power_out": true, "observed_at": "…"}.
import backoff
import web
import ./region { Observation }

const first_retry_delay = 250ms
const max_retry_delay = 2s

pub type Feed { pub readonly region: Text, api: web.Client }

pub fn Feed.new(region: Str, url: Url) -> Feed {
  // An attempt may take all the time that's left, so a feed that's merely slow is still heard.
  Feed { region, api: web.Client { site: web.site(url), timeout: forever } }
}

// Asks until the feed gives an observation, or else fails with the last error by the task's
// deadline. The client's own retries wouldn't cover an answer that can't be read.
pub fn Feed.ask(self) -> Observation {
  // No reply can cost much time or memory, since every feed may send the same at once.
  claim before web.Client.request(_, _, call) { call.max_body <= 64 * 1024 }

  // An observation comes only from a call with that limit.
  claim if succeeds { web.Client.request returned _ }

  var retries = backoff.Backoff.new(Int.max_value(), first_retry_delay, max_retry_delay)
  loop {
    return @api.get_json<Observation>("/") catch e {
      if retries.wait(at_least: e.wait()) { continue }
      fail e
    }
  }
}
