// Notices a client that has stopped taking what it's sent, as when its network vanishes. The
// listener's own timeout doesn't start until the system's buffer is full, and TCP keepalive only
// runs while nothing is waiting.
import net
import tasks
import server/listener { Connection }

const patience = 60  // seconds

// How many bytes have been written to a socket, and how many the client's machine has yet to take.
data Output { written: Int = 0, waiting: Int = 0 }

fn output_of(socket: net.Conn) -> Output {
  Output { written: Net.bytes_written(socket), waiting: Net.unacked_bytes(socket) }
}

pub type WatchState { last: Output = Output {}, seconds_stuck: Int = 0 }

// Each connection has its own watch, which `send` and `wait_for_stall` share.
pub shared port Watch = WatchState { observe_between_writes, observe_after_second, has_stalled }

pub fn WatchState.new() -> WatchState { WatchState {} }

// Between writes, the client has taken all that's written and isn't waiting.
fn WatchState.observe_between_writes(edit self, now: Output) {
  @record(now, has_taken_some: now.written - now.waiting > @last.written - @last.waiting)
}

// A second may end while a write is blocked. The rest of that write counts as written but not as
// waiting, so it would pass for taken. So here only a fall in what's waiting shows progress.
fn WatchState.observe_after_second(edit self, now: Output) {
  @seconds_stuck += 1
  @record(now, has_taken_some: now.waiting < @last.waiting)
}

fn WatchState.record(edit self, now: Output, has_taken_some: Bool) {
  if has_taken_some or now.waiting == 0 { @seconds_stuck = 0 }
  @last = now
}

// The first second that's counted may be only part of one.
fn WatchState.has_stalled(self) -> Bool { @seconds_stuck > patience }

// Returns once the client has taken none of what's waiting for it for a minute, or when canceled.
pub fn wait_for_stall(socket: net.Conn) {
  while not Watch.has_stalled() and tasks.sleep(1s) is :woke {
    Watch.observe_after_second(output_of(socket))
  }
}

// A write adds to what's waiting, which could hide what the client took in the same second. So the
// watch looks both before and after it.
pub fn send(edit connection: Connection, text: Str) {
  if text.is_empty() { return }

  Watch.observe_between_writes(output_of(connection.socket))
  connection.send(text)

  // The listener holds the text back if any more input has arrived. If that's a whole line, the
  // text can go out with its reply. If not, the next read would write it, unseen by the watch.
  is_another_reply_due = connection.buffered().has('\n')
  if not is_another_reply_due { connection.flush() }
  Watch.observe_between_writes(output_of(connection.socket))
}
