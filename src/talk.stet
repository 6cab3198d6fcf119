// Handles one connection: it asks for a name, and then answers each line and passes on the news.
//
// Send everything by `stalls.send`. A plain `connection.send` would bypass the watch for stalls,
// which could then misjudge what the client has taken. Only `send_goodbye` runs after the watch.
import net
import shared_state
import tasks
import server/listener
import ./chart
import ./commands { Command }
import ./game { Shared }
import ./players
import ./stalls { Watch }

const max_line_size = 256
const max_players = 200

pub const options: listener.Options = listener.Options {
  max_connections: max_players,
  files_per_connection: 0,
  shutdown_timeout: 4s,
  limits: tasks.Limits { cpu: :per_slice(10s), memory: 32 << 20 },
}

// However a connection ends, its Player is dropped, and that frees the name.
unique type Player { name: Text } cleanup leave(name)

fn leave(name: Str) { shared_state.change(Shared, (game, _) => game.leave(name)) }

pub fn handle_connection(edit connection: listener.Connection) {
  socket = connection.socket
  with Watch = stalls.WatchState() {
    tasks.cancel_when(
      () => converse(edit connection),
      () => stalls.wait_for_stall(socket),
    ) catch why {
      // The listener mistakes a canceled read for a shutdown, which would get a goodbye.
      fail if Watch.has_stalled() { listener.EndReason.aborted } else { why }
    }
  }
}

fn converse(edit connection: listener.Connection) {
  stalls.send(edit connection, "The Pancake Ice Nursery. What's your name?\n")
  player = admit(edit connection) else return
  stalls.send(edit connection, "Welcome, {player.name}. Type help to learn the game.\n")

  // A player may only want to watch. One who has gone stalls on the next news.
  connection.idle_timeout = forever
  connection.read_timeout = 10m  // for the rest of a line
  loop {
    news = shared_state.change(Shared, (game, _) => game.take_news(player.name))
    stalls.send(edit connection, news.text)
    if news.is_last { return }

    line = read_line_unless_news(edit connection, player.name) else continue
    command = commands.parse(line) else {
      stalls.send(edit connection, "? {commands.hint(line)}\n")
      continue
    }

    reply = answer(player.name, command) catch refusal { "? {refusal.message()}" }
    stalls.send(edit connection, "{reply}\n")
    if command is :quit { return }
  }
}

fn read_line_unless_news(edit connection: listener.Connection, player: Str) -> Text? {
  connection.mark_idle()
  line = try connection.read_line_or(
    max_line_size,
    players.news_for(player),
    () => shared_state.read(Shared, game => game.players.has_news(player)),
  )
  line.utf8_lossy()
}

// A line that isn't a name ends the connection, since the client may speak some other protocol.
fn admit(edit connection: listener.Connection) -> Player? {
  loop {
    connection.mark_idle()
    name = commands.parse_name(connection.read_line(max_line_size).utf8_lossy()) else {
      stalls.send(
        edit connection,
        "? A name is 1 to {commands.max_name_size} letters or digits. Goodbye.\n",
      )
      return none
    }

    if shared_state.change(Shared, (game, _) => game.join(name)) { return Player { name } }
    stalls.send(edit connection, "? Someone here has that name. Pick another.\n")
  }
}

fn answer(player: Str, command: Command) -> Text {
  match command {
    :move(move) => shared_state.change(Shared, (game, tx) => game.play(edit tx, player, move))
    :map => shared_state.read(Shared, game => game.map())
    :look(number) => shared_state.read(Shared, game => chart.look(game.bay, number))
    :who => shared_state.read(Shared, game => game.standings())
    :seasons => shared_state.read(Shared, game => game.season.describe_record())
    :help => commands.help()
    :quit => "Goodbye."
  }
}

pub fn send_goodbye(socket: net.Conn, reason: listener.EndReason) {
  match reason {
    :full => _ = Net.write(socket, "? The bay is full. Try again later.\n")
    :too_long => _ = Net.write(socket, "? That line is too long. Goodbye.\n")
    :draining => _ = Net.write(socket, "* The bay is closing. Goodbye.\n")
    :idle | :stopped(_) | :closed | :aborted => {}
  }
}
