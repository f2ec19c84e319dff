// The console's state, and what the technician can do to it. It knows nothing about the screen.
import ./feed { Feed }
import ./history { QuietGap }
import ./network { Network }

pub type App { pub readonly network: Network, pub readonly feed: Feed = Feed.new() }

pub fn App.new(gap: QuietGap) -> App { App { network: Network.new(gap) } }

pub fn App.receive(edit self, line: [u8]) {
  report = @feed.read_line(line) else return
  @network.add(report.port_name, report.frame)
}
