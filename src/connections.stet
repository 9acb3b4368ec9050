// How every call to a feed or to the publisher connects, and how long it waits to try again.
import web

pub const first_retry_delay = 250ms
pub const max_retry_delay = 2s

// `time_limit` is the whole call's.
pub fn network(time_limit: Duration) -> web.Network {
  web.Network {
    // A firewall may forget an idle connection without a word, even between two retries. A call on
    // that would hang until its deadline.
    reuse: :never,
    // Without this, a TLS handshake gets only 10 seconds. The client never gives one over 25.
    connect_timeout: time_limit,
  }
}
