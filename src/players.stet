// Who is in the bay, and the news that each has yet to be sent. Only a player's own connection
// writes to their socket, so a slow reader holds nobody up.
import shared_state { Table, Tx, Visitor }
import tasks

const max_outbox_size = 64 << 10
const news_added = tasks.Notify.new()

// If `is_last` is set, the player fell too far behind, and their connection ends after this.
pub data Outbox { text: Text = "", is_last: Bool = false }

pub type Players { outboxes: Table<Text, Outbox> = Table() }
  claim every method except [remove, visit_tables] { all_stay(old self, self) }

pub spec fn all_stay(before: Players, after: Players) -> Bool {
  every name: Text { after.has(name) or not before.has(name) }
}

pub fn Players.new() -> Players { Players {} }

pub fn Players.visit_tables(edit self, edit visitor: Visitor) { @outboxes.visit(edit visitor) }

// What to wait on for a player's news.
pub fn news_for(name: Str) -> tasks.Notify { news_added.derive_from_text(name) }

pub fn Players.has(self, name: Str) -> Bool { @outboxes.has(name) }

pub fn Players.names(self) -> List<Text> { @outboxes.keys() }

pub fn Players.add(edit self, name: Str) { @outboxes.put(name, Outbox {}) }

pub fn Players.remove(edit self, name: Str) { @outboxes.remove(name) }

// A player who isn't in the bay misses the news.
pub fn Players.tell(edit self, edit tx: Tx, name: Str, news: Str) {
  edit outbox = @outboxes.get_to_edit(name) else return
  if outbox.is_last { return }

  outbox.is_last = outbox.text.size + news.size > max_outbox_size
  outbox.text.add(
    if outbox.is_last { "? You fell too far behind. Goodbye.\n" } else { "* {news}\n" }
  )
  tx.wake_all(news_for(name))
}

pub fn Players.tell_all(edit self, edit tx: Tx, news: Str) {
  for name in @names() { @tell(edit tx, name, news) }
}

pub fn Players.has_news(self, name: Str) -> Bool { @outboxes.at(name).text != "" }

pub fn Players.take_news(edit self, name: Str) -> Outbox {
  replace(edit @outboxes.at_to_edit(name), Outbox {})
}

test "a player who reads nothing is dropped, and the others aren't" {
  var players = Players(), tx = Tx.for_test()
  for name in ["ann", "bo"] { players.add(name) }
  for _ in 0..10_000 { players.tell(edit tx, "ann", "The ice creaks.") }

  outbox = players.take_news("ann")
  expect outbox.is_last and outbox.text.size < 66_000
  expect outbox.text.ends_with("* The ice creaks.\n? You fell too far behind. Goodbye.\n")
  expect players.take_news("bo") == Outbox {}
}
