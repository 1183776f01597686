// A simulated clock, and the events that are waiting for it.

type Item<T> { due: Duration, order: Size, event: T }

pub type Agenda<T> { pub readonly now: Duration, items: Heap<Item<T>>, added: Size }

pub fn Agenda.new() -> Agenda<T> { Agenda { now: 0s, items: Heap<Item<T>>(), added: 0 } }

// A tie goes to the event that was added first, so a run doesn't depend on the heap's layout.
fn is_before<T>(a: Item<T>, b: Item<T>) -> Bool { (a.due, a.order) < (b.due, b.order) }

pub fn Agenda.add(edit self, delay: Duration, take event: T) {
  require delay >= 0s

  @items.push(Item { due: @now + delay, order: @added, event }, (a, b) => is_before(a, b))
  @added += 1
}

pub fn Agenda.next_due(self) -> Duration? { @items.peek()?.due }

// Cancels the events that don't pass the test.
pub fn Agenda.retain(edit self, passes: fn(T) -> Bool) {
  @items.retain(item => passes(item.event), (a, b) => is_before(a, b))
}

// Moves the clock on to the next event, and returns it.
pub fn Agenda.next(edit self) -> T? {
  item = try @items.pop((a, b) => is_before(a, b))
  @now = item.due
  item.event
}

test "events come in order of time, and then in the order that they were added" {
  var agenda = Agenda<Int>()
  agenda.add(5ms, 2)
  agenda.add(2ms, 1)
  expect agenda.next() == 1
  agenda.add(3ms, 3)
  expect agenda.next() == 2 and agenda.next() == 3 and agenda.next() is none
  expect agenda.now == 5ms
}

test "canceling events, or looking at the next, leaves the clock and the others as they were" {
  var agenda = Agenda<Int>()
  for event in 0..6 {
    agenda.add(if event == 0 { 1ms } else { 4ms }, event)
  }

  agenda.retain(event => event % 2 == 1)
  expect agenda.next_due() == 4ms and agenda.now == 0s
  expect agenda.next() == 1 and agenda.next() == 3 and agenda.next() == 5
  expect agenda.next_due() is none
}
