// How every call to a feed or to the publisher connects.
import web

pub fn network() -> web.Network {
  // A firewall may forget an idle connection without a word, even between two retries. A call on
  // that would hang until its deadline.
  web.Network { reuse: :never }
}
