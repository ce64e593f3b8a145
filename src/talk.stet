// Handles one connection, whose first line says what the client is.
import net
import semaphore
import tasks
import server/listener { Connection }
import ./feed { Feed, RigKey }
import ./pack { Pack, SampleCount }
import ./protocol { Refusal }
import ./subscription { Request, Subscription }
import ./turns { Pace, RigTurn, give_way }
import ./wording

const max_line_size = 64 << 10  // Enough for a sample of the largest pack.

// When memory is short, the listener gives a larger write just 2 s, whatever `write_timeout` says.
const max_write_size = 64 << 10
const max_watched_in_batch = 1024

// With `queues_new_callers`, busy sessions take the processor one after another, and a subscriber
// that waited for its turn would be overrun by the rig.
pub const options: listener.Options = listener.Options {
  shutdown_timeout: 4s,
  limits: tasks.Limits { cpu: :per_slice(10s), memory: 8 << 20, queues_new_callers: false },
  queues_new_callers: false,
  files_per_connection: 0,
  memory_per_connection: 256 << 10,
}

// Subscribers can't have every place. The rest are for the rig, and for newcomers that haven't yet
// said what they are.
pub const spare_places = 4
pub shared port SubscriberPlaces = semaphore.Semaphore

pub fn handle_connection(
  edit connection: Connection,
  pack: Pack,
  history: SampleCount,
  backlog: SampleCount,
) {
  // What's subscribed to or published is what the client's line was read as.
  claim before protocol.parse_role(line, _) {
    last Connection.read_line returned bytes and line == bytes.utf8_lossy()
  }

  claim before protocol.parse_sample(line, _) {
    last Connection.read_line returned bytes and line == bytes.utf8_lossy()
  }

  claim before Subscription.new(request, _, _) {
    last protocol.parse_role(_, used) returned :subscriber(parsed)
      and parsed == request
      and used == pack
  }

  claim before next_batch(_, used) { used == pack }

  claim before Feed.publish(_, sample) {
    last protocol.parse_sample(_, used) returned parsed and parsed == sample and used == pack
  }

  claim before Feed.attach_rig(is_takeover) {
    last protocol.parse_role returned :rig(asked) and asked == is_takeover
  }

  // The feed counts each of these as another connection, and marks its first sample.
  claim Feed.attach_rig.calls.size <= 1

  // A flood of input from a subscriber mustn't slow the rig, so others run after every read of it.
  claim before Connection.read_some(_, _) {
    after Connection.read_some returned _ { give_way called }
  }

  // Only catch_up moves a subscription on, so its claims cover all of a subscriber's samples.
  claim never uses Subscription.accept except [next_batch]
  claim never uses next_batch except [catch_up]

  {
    connection.mark_idle()
    match protocol.parse_role(connection.read_line(max_line_size).utf8_lossy(), pack) {
      :rig(is_takeover) => serve_rig(edit connection, is_takeover, pack, backlog)
      :subscriber(request) => semaphore.with_permit(SubscriberPlaces, timeout: 0s, () => {
        serve_subscriber(edit connection, request, pack, history, backlog) catch Refusal(refusal) {
          hang_up_on_subscriber(edit connection, refusal)
        }
      }) catch tasks.CancelReason(_) {
        fail listener.EndReason.full
      }
    }
  } catch Refusal(refusal) {
    connection.send(protocol.error_line(refusal.reason))
  }
}

fn serve_rig(edit connection: Connection, is_takeover: Bool, pack: Pack, backlog: SampleCount) {
  claim before Feed.publish(sender, _) {
    any Feed.attach_rig(_) returned some(own) { sender == own.key }
  }

  rig = Feed.attach_rig(is_takeover) else fail Refusal { reason: "another rig is connected" }
  connection.send(protocol.rig_greeting(Feed.next_number(), pack))
  var turn = RigTurn { backlog }
  loop {
    connection.mark_idle()
    line = read_rig_line(edit connection, rig.key).utf8_lossy()
    if line.is_blank() { continue }  // This is how a paused rig stays connected.
    if not Feed.publish(rig.key, protocol.parse_sample(line, pack)) {
      fail Refusal { reason: "expected sample {Feed.next_number()}" }
    }

    turn.after_sample(line.size)
  }
}

// Fails as soon as the rig is displaced, whatever it has sent. `read_line_or` could wait for that
// too, but in a burst it gives way so often that busy subscribers would slow the rig.
fn read_rig_line(edit connection: Connection, key: RigKey) -> List<u8> {
  refuse_if_displaced(key)
  line = tasks.cancel_on_wake(key, () => connection.read_line(max_line_size)) catch reason {
    refuse_if_displaced(key)
    fail reason
  }

  refuse_if_displaced(key)
  line
}

fn refuse_if_displaced(key: RigKey) {
  if not Feed.is_rig(key) { fail Refusal { reason: "another rig took over" } }
}

// Each subscriber's own task runs its trigger and writes to its socket, so the rig never waits for
// one to read, and nothing piles up for one that's slow.
fn serve_subscriber(
  edit connection: Connection,
  request: Frozen<Request>,
  pack: Pack,
  history: SampleCount,
  backlog: SampleCount,
) {
  // Starting again would forget the trigger's state and the capture that's under way.
  claim Subscription.new.calls.size <= 1

  // The trigger watches from the next sample to be published, which the greeting names.
  claim before Subscription.new(_, _, start) {
    last Feed.next_number returned next and start == next
  }

  claim before protocol.subscriber_greeting(start, channels, _) {
    channels == request.channels and last Feed.next_number returned next and start == next
  }

  var subscription = Subscription.new(request, history, Feed.next_number())
  connection.send(protocol.subscriber_greeting(subscription.cursor, request.channels, pack))
  connection.idle_timeout = forever  // An event may be days away. TCP keepalive drops a dead peer.

  // One that has stopped reading can't be told why it's cut off, so wait until it reads again.
  connection.write_timeout = forever
  var pace = Pace.new(subscription, backlog)
  loop {
    catch_up(edit connection, edit subscription, edit pace, pack)
    connection.mark_idle()
    woken_by = connection.wait_for_input_or(
      feed.sample_added,
      forever,
      () => Feed.next_number() > subscription.cursor,
    )

    if woken_by is :input { skip_blanks(edit connection) }
  }
}

// This doesn't read lines, since the listener would hang up by itself on one that's too long.
fn skip_blanks(edit connection: Connection) {
  if not connection.read_some(1 << 10).trim().is_empty() {
    fail Refusal { reason: "a connection has one subscription" }
  }

  give_way()
}

// Sends whatever is due for the samples that have been published.
fn catch_up(
  edit connection: Connection,
  edit subscription: Subscription,
  edit pace: Pace,
  pack: Pack,
) {
  // Each batch is sent once, and before the next is made.
  claim before Connection.send(_, bytes) {
    last next_batch returned batch
      and bytes == batch.bytes
      and Connection.send.calls.size + 1 == next_batch.calls.size
  }

  claim Connection.send.calls.size == next_batch.calls.size

  // The rig and the other subscribers get to run between any two batches.
  claim before next_batch(_, _) {
    after next_batch(_, _) returned _ { give_way called }
  }

  published = Feed.next_number()
  while subscription.cursor < published {
    if Feed.get(subscription.cursor) is :dropped {
      fail Refusal { reason: "too slow: sample {subscription.cursor} is no longer kept" }
    }

    batch = next_batch(edit subscription, pack)
    connection.send(batch)
    if subscription.cursor == Feed.next_number() { return pace.note_caught_up(subscription) }
    pace.wait_for_turn(subscription)
  }
}

// Moves the subscription on until it has done enough for one batch, or has no sample to take.
fn next_batch(edit subscription: Subscription, pack: Pack) -> Text {
  spec start = (old subscription).sent.size
  claim (old subscription).sent.is_prefix_of(subscription.sent)
  claim result == wording.lines(subscription.sent[start..], subscription.request.channels, pack)
  claim subscription.request == (old subscription).request
  claim before Subscription.accept(_, sample) {
    last Feed.get returned :found(found) and found.value == sample.value
  }

  // However far behind the subscriber is, its trigger keeps the rig waiting a few milliseconds.
  claim subscription.unwatched - (old subscription).unwatched <= 1024

  var output = ""
  stop_at = subscription.unwatched + max_watched_in_batch
  while not is_full(output, subscription.request) and subscription.unwatched < stop_at {
    :found(sample) = Feed.get(subscription.cursor) else break
    spec earlier = output.bytes
    messages = subscription.accept(sample)
    for at, message in messages {
      invariant output
        == earlier + wording.lines(messages[..at], subscription.request.channels, pack)

      protocol.add_message(edit output, message, subscription.request.channels, pack)
    }
  }

  output
}

// Whether the lines for one more sample might not fit in the same write. A reading takes at most 18
// bytes, and all the rest but the names less than 128.
fn is_full(batch: Str, request: Request) -> Bool {
  batch.size + 18 * request.channels.size + request.names_size() + 128 > max_write_size
}

// The error may wait behind captures that the subscriber hasn't read. If the socket were closed
// now, a blank line would reset the connection and lose them all, so let the subscriber close it.
fn hang_up_on_subscriber(edit connection: Connection, refusal: Refusal) {
  connection.send(protocol.error_line(refusal.reason))
  connection.flush()
  Net.shutdown(connection.socket)
  loop {
    connection.mark_idle()
    give_way()
    _ = connection.read_some(max_line_size)
  }
}

// The listener calls this whenever a connection ends, unless handle_connection returned normally.
pub fn send_goodbye(socket: net.Conn, reason: listener.EndReason) {
  explanation = match reason {
    :full => "the broker is full"
    :draining => "the broker is shutting down"
    :idle => "silent for too long"
    :too_long => "line too long"
    :stopped(_) | :closed | :aborted => return
  }

  _ = Net.write(socket, protocol.error_line(explanation))
}
