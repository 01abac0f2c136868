// Made-up readers, and histories of them, for tests to share.
import ./history { History, Mark }

pub const weeks = 52

pub type Weeks = Int where 0 <= it <= weeks
pub data Reader { sent: Weeks, opened: Weeks } where opened <= sent
pub type Readers = List<Reader> where it.size <= 4

// The reader's record is the latest issues, and has `-` before those.
pub fn Reader.marks(self, issues: Size) -> List<Mark> {
  List.filled(issues - @sent, Mark.not_sent)
    + List.filled(@opened, Mark.opened)
    + List.filled(@sent - @opened, Mark.ignored)
}

// Takes how many issues each reader was sent, and how many of those they opened.
pub fn readers_of(habits: [(Weeks, Weeks)]) -> List<Reader> {
  habits.map(((sent, opened)) => Reader { sent, opened })
}

pub fn history_of(readers: [Reader], issues: Size) -> History {
  history_of_marks(readers.map(reader => reader.marks(issues)), issues)
}

pub fn history_of_marks(records: [List<Mark>], issues: Size) -> History {
  var history = History(issues)
  for id, marks in records { _ = history.add_reader("{id}", marks) }
  history
}
