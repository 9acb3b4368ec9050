// The command line, and the file that lists the regions.
import cli
import json { Json }
import settings
import system { Setting }
import unix { Process }
import ./feed { Feed }

// The open files that aren't calls to feeds: the state, the publisher and the runtime's own.
const spare_files = 64

// Keeps one public outage notice current. PUBLISHER_URL and PUBLISHER_TOKEN say where it goes.
pub data Options {
  regions: cli.File?,        // a JSON list of each region's name and feed
  state: cli.File?,          // a folder for what has to outlast a restart
  interval: Duration = 30s,  // the time from the start of one round to the next
  deadline: Duration = 10s,  // how long the feeds have to answer, and then the publisher
  freshness: Duration = 5m,  // how long an observation counts as recent
  command: Command?,
}
  where deadline > 0s, "--deadline has to be above zero",
    interval >= deadline * 2, "--interval has to be at least twice --deadline",
    freshness >= interval * 2, "--freshness has to be at least twice --interval"

pub Options is cli.Cli { regions as "REGIONS", state as "STATE", command as "COMMAND" }

// With no command, the program is the worker.
pub type Command =
  // record that a crew saw the power out or on
  | report(regions: cli.File, state: cli.File, region: Text, word: Text, Witness)
  // withdraw a mistaken report of an outage
  | withdraw(state: cli.File, number: Text)
  // list the crew reports
  | reports(state: cli.File)

pub data Witness {
  at: Text,  // when it was seen, in RFC 3339
  by: Text,  // who saw it
}

pub Witness is cli.Cli { at as "--at TIME", by as "--by NAME" }

data Region is Json { name: Name, feed: Setting }
type Name = Text where not it.is_blank(), "can't be blank"

// The feeds that the regions file lists. If two were for one region, that region would take in two
// answers in a round, and could be listed twice.
pub type FeedList { pub readonly all: List<Feed> }
  claim not @all.is_empty()
  claim every i in 0..@all.size {
    every j in 0..i { @all[i].region != @all[j].region }
  }

// Reads the regions file that the command line names.
pub fn load_feeds() -> FeedList {
  // There's a feed for each region in the file, in the file's order.
  claim if succeeds {
    any settings.read_json<List<Region>>(_) returned listed {
      result.all.size == listed.size
        and every i, region in listed { result.all[i].region == region.name }
    }
  }

  regions = settings.load(() => settings.read_json<List<Region>>(regions_path()))
  if regions.is_empty() { fail settings.invalid("REGIONS", "there are no regions") }

  var names = Set<Text>(), feeds = List<Feed>()
  for index, region in regions {
    invariant feeds.size == index
    invariant every i, feed in feeds { feed.region == regions[i].name and names.has(feed.region) }

    name = region.name
    if not names.add(name) { fail settings.invalid("REGIONS", "{name} is listed twice") }
    url = settings.parse_url(region.feed)
      else fail settings.invalid("REGIONS", "the feed of {name} isn't an http or https URL")
    feeds.push(Feed.new(name, url) catch e {
      fail settings.invalid("REGIONS", "the feed of {name} can't be used: {e}")
    })
  }

  FeedList { all: feeds }
}

// This reads the command line again, since main can't pass the path in. The worker may call the
// URLs in a file only if that's read inside `settings.load`, whose function can't capture anything.
fn regions_path() -> Path {
  options = cli.given<Options>()
  if options.command is some(:report(regions, _, _, _, _)) { return regions.path() }
  options.regions?.path() else fail settings.invalid("REGIONS", "it's needed")
}

// Every feed may hang with its connections open. If those ran out, the others would go unheard.
pub fn check_open_file_limit(feeds: [Feed]) {
  :ok(limit, _) = Process.resource_limit(:files) else return  // This system doesn't have one.
  needed = feeds.sum(feed => feed.open_files) + spare_files
  if limit < needed {
    fail settings.invalid("REGIONS", "these need {needed} open files, and `ulimit -n` is {limit}")
  }
}
