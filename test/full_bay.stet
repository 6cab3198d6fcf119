// Fills the built server with players and its bay with plates, over real sockets.
// It's given the program's path in PROGRAM, and a free port in PORT.
import exec
import net
import settings

// Sends text, and returns all that arrives up to and including `wanted`.
fn ask(client: net.Conn, text: Str, wanted: Str) -> Text {
  client.add(text.bytes)
  var heard = List<u8>()
  while not heard.contains(wanted) {
    heard += client.next() else panic("the server hung up before it answered")
  }

  heard.utf8_lossy()
}

fn main() {
  program = Env.get("PROGRAM") else panic("PROGRAM isn't set")
  port = settings.port("PORT") else panic("PORT isn't set")
  command = exec.any_program(program, ["--listen", "127.0.0.1:{port}"])
  :started(server) = exec.start(command, exec.Start { output: :pipe, error: :inherit })
    else panic("the server didn't start")
  if Exec.stream(server, :output)?.next() is none { panic("the server didn't start") }

  var clients = List<net.Conn>()
  for i in 0..200 {
    clients.push(net.connect("127.0.0.1", port))
    _ = ask(clients[i], "p{i}\n", "Welcome, p{i}.")
  }

  _ = ask(net.connect("127.0.0.1", port), "late\n", "The bay is full.")

  for i in 0..=40 {
    wanted = if i < 40 { "into plate {i + 1}." } else { "isn't enough slush" }
    _ = ask(clients[i], "start {2 + i % 9 * 4} {2 + i / 9 * 4}\n", wanted)
  }

  // Plate 23 is in the middle of the bay.
  for i in 0..40 {
    if i + 1 != 23 { _ = ask(clients[i], "nudge {i + 1} to 23\n", "a soft nudge") }
  }

  _ = ask(clients[22], "look 23\n", "freeze together")

  _ = ask(clients[22], "melt raft 23\n", "belongs to p")

  longest_line = "map".pad_end(256)
  for client in clients {
    client.add("{longest_line}\nwho\nlook 23\nseasons\nhelp\n".bytes)
  }

  for client in clients {
    heard = ask(client, "quit\n", "Goodbye.")
    for wanted in ["Raft A:", "p199: 0 points", "Plate 23 is p22's", "won yet", "leave the bay"] {
      if not heard.contains(wanted) { panic("a reply is missing") }
    }
  }

  // Everyone has left, so a newcomer can clear the bay.
  newcomer = net.connect("127.0.0.1", port)
  melts = List.filled_by(40, i => "melt raft {i + 1}\n").join("")
  _ = ask(newcomer, "late\n{melts}map\n", "Slush: 28000 kg.")

  if exec.stop(server, :term, 10s) is not :exited(0) { panic("the server didn't stop cleanly") }
}
