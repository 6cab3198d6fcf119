// Notices a client that has stopped taking what it's sent, as when its network vanishes. The
// listener's own timeout doesn't start until the system's buffer is full, and TCP keepalive only
// runs while nothing is waiting.
import net
import tasks
import server/listener { Connection }

const patience = 60  // seconds

// How many bytes have been written to a socket, and how many the client's machine has yet to take.
data Output { written: Int = 0, waiting: Int = 0 }

fn output_of(socket: net.Conn) -> Output {
  Output { written: Net.bytes_written(socket), waiting: Net.unacked_bytes(socket) }
}

// This is only right between writes, since the rest of a blocked one is written but not waiting.
fn Output.taken(self) -> Int { @written - @waiting }

pub type Watch { last: Output = Output {}, seconds_stuck: Int = 0 }

// Each connection has its own.
pub shared port Progress = Watch { observe, count_second, has_stalled }

pub fn Watch.new() -> Watch { Watch {} }

fn Watch.observe(edit self, now: Output, is_between_writes: Bool) {
  has_taken_some = if is_between_writes {
    now.taken() > @last.taken()
  } else {
    now.waiting < @last.waiting
  }

  if has_taken_some or now.waiting == 0 { @seconds_stuck = 0 }
  @last = now
}

fn Watch.count_second(edit self) { @seconds_stuck += 1 }

// The first second that's counted may be only part of one.
fn Watch.has_stalled(self) -> Bool { @seconds_stuck > patience }

// Returns once the client has taken none of what's waiting for it for a minute, or when canceled.
pub fn wait_for_stall(socket: net.Conn) {
  while not Progress.has_stalled() and tasks.sleep(1s) is :woke {
    Progress.count_second()
    Progress.observe(output_of(socket), is_between_writes: false)
  }
}

// Sends text, and looks at the output on both sides of the write, which could hide what's taken.
pub fn send(edit connection: Connection, text: Str) {
  if text.is_empty() { return }

  Progress.observe(output_of(connection.socket), is_between_writes: true)
  connection.send(text)

  // Otherwise the next read would do the write, unseen.
  if not connection.buffered().has('\n') { connection.flush() }
  Progress.observe(output_of(connection.socket), is_between_writes: true)
}
