// The reading history, kept as groups of similar readers.

pub table Mark | symbol: Str {
  opened       | "1"
  ignored      | "0"
  not_sent     | "-"
}

// Issues are drawn at random, so which ones a reader opened doesn't matter. Readers with the same
// two counts have the same odds.
pub data Habit { sent: Int, opened: Int } where 0 <= opened <= sent

pub fn habit_of(marks: [Mark]) -> Habit {
  claim result.opened == marks.count(mark => mark == :opened)

  // Only an issue that was sent and left unopened counts as ignored.
  claim result.sent - result.opened == marks.count(mark => mark == :ignored)

  var sent = 0, opened = 0
  for mark in marks {
    if mark != :not_sent { sent += 1 }
    if mark == :opened { opened += 1 }
  }

  Habit { sent, opened }
}

pub proof fn issues_before_subscribing_change_nothing(earlier: [Mark], marks: [Mark], all: [Mark]) {
  require all == earlier + marks, every mark in earlier { mark == :not_sent }
  claim habit_of(all) == habit_of(marks)
}

pub type History {
  pub readonly issues: Size,
  pub readonly groups: Map<Habit, Int> = Map(),  // how many readers have each habit
  pub readonly audience: Int = 0,
  pub readonly left_out: Int = 0,  // readers who haven't been sent any issue
  pub readonly ids: Set<Text> = Set(),
}
  claim every habit, readers in @groups { habit.sent > 0 and readers > 0 }
  claim @audience == @groups.values().sum()
  // Each reader is counted once.
  claim @audience + @left_out == @ids.size

pub fn History.new(issues: Size) -> History {
  claim result.issues == issues and result.ids.is_empty() and result.groups.is_empty()

  History { issues }
}

pub spec fn History.readers_with(self, habit: Habit) -> Int { @groups.get(habit) else 0 }

// Returns false, and changes nothing, if the reader is already there.
pub fn History.add_reader(edit self, id: Str, marks: [Mark]) -> Bool {
  require marks.size == @issues
  claim result == not (old @ids).has(id)
  claim if not result { identical(self, old self) }
  claim @ids.has(id) and @issues == old @issues
  claim if result { @ids.keys() == (old @ids).keys() + [id] }

  // The reader joins their own group and no other, unless they were sent nothing.
  claim if result {
    every habit: Habit {
      @readers_with(habit)
        == (old self).readers_with(habit) + Int(habit.sent > 0 and habit == habit_of(marks))
    }
  }

  claim if result { @left_out == old @left_out + Int(habit_of(marks).sent == 0) }

  if @ids.has(id) { return false }
  habit = habit_of(marks)
  @ids.add(id)
  if habit.sent == 0 {
    @left_out += 1
  } else {
    @groups.get_or_insert(habit, 0) += 1
    @audience += 1
  }

  true
}

// Returns how many of the audience were sent fewer issues than this.
pub fn History.sent_fewer_than(self, issues: Int) -> Int {
  @groups.entry_list().sum(group => if group.key.sent < issues { group.value } else { 0 })
}

test "similar readers are grouped, and each is counted once" {
  var history = History(3)
  expect history.add_reader("a", [:opened, :ignored, :ignored])
  expect history.add_reader("b", [:ignored, :ignored, :opened])
  expect history.add_reader("late", [:not_sent, :not_sent, :opened])
  expect history.add_reader("new", [:not_sent, :not_sent, :not_sent])
  expect not history.add_reader("a", [:opened, :opened, :opened])

  expect history.groups
    == Map.of_pairs([(Habit { sent: 3, opened: 1 }, 2), (Habit { sent: 1, opened: 1 }, 1)])
  expect (history.audience, history.left_out) == (3, 1)
  expect [1, 3, 4].map(issues => history.sent_fewer_than(issues)) == [0, 1, 3]
}
