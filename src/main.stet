// A broker for a battery test rig. Its subscribers hear nothing until their trigger fires, and then
// get the readings from just before and after it.

import cli
import net
import semaphore
import tasks
import server/config
import server/listener
import ./feed { Buffer, Feed }
import ./pack { Pack, SampleCount, SensorCount }
import ./subscription { Subscription }
import ./talk { SubscriberPlaces }
import ./turns { OverlapQueue, ShortTurnCount, ShortTurns }

data Options is cli.Cli {
  listen: net.Address,            // where the rig and the subscribers connect
  cells: SensorCount,             // how many cell voltages the rig reads
  temps: SensorCount,             // how many temperatures it reads
  history: SampleCount = 10_000,  // the longest lead-up, in samples
  backlog: SampleCount = 50_000,  // how many samples a subscriber may fall behind
}

// The buffer is sized by the options, and every subscription is promised the same --history.
claim before Buffer.new(history, backlog) {
  any cli.read<Options>(_, _, _, _, _) returned options {
    history == options.history and backlog == options.backlog
  }
}

claim before Subscription.new(_, history, _) {
  any cli.read<Options>(_, _, _, _, _) returned options { history == options.history }
}

claim before talk.handle_connection(_, pack, _, _) {
  any cli.read<Options>(_, _, _, _, _) returned options {
    pack.cells == options.cells and pack.temps == options.temps
  }
}

// The exit code is 2 for a bad option, and 1 for any other failure.
fn main() {
  Options { listen: address, cells, temps, history, backlog } = cli.read<Options>("broker")
  pack = Pack { cells, temps }
  buffer = Buffer.new(history, backlog)
  if not config.has_memory_for_growth(buffer.full_size(pack)) {
    fail cli.invalid("broker", "the buffer won't fit in memory, so lower --history or --backlog")
  }

  places = talk.options.effective_max_connections()
  if places <= talk.spare_places {
    fail cli.invalid(
      "broker",
      "there's no room for a subscriber, so raise the limit on memory or open files",
    )
  }

  with Feed = take buffer,
      SubscriberPlaces = semaphore.Semaphore.new(places - talk.spare_places),
      OverlapQueue = semaphore.Semaphore.new(1),
      ShortTurns = ShortTurnCount {} {
    has_listened = listener.serve(
      address.host,
      address.port,
      talk.options,
      port => Console.line("listening on {address.line_with_port(port)}"),
      connection => talk.handle_connection(edit connection, pack, history, backlog),
      talk.send_goodbye,
    )
    if not has_listened { tasks.quit(1) }
  }
}
