// Checks when the writer, the readers and the repairer act. These tests write the numbers out, so
// that a change to one of the simulator's constants is noticed.
import ../drawn { random_scenario }
import ../layout { NodeId }
import ../network { Client }
import ../scenario { Scenario }
import ./history { Step, history, time_of }

// When the repairer sent its requests to a node, in order.
fn times_asked(steps: [Step], node: NodeId) -> List<Duration> {
  steps
    .filter_map(step => {
      arrival = try step.arrival
      :request(:repairer, :node(asked, _)) = arrival.packet else return none
      if asked == node { some(step.at - arrival.delay) } else { none }
    })
    .sorted()
}

test "the writer takes an entry every 5 ms, whenever fewer than 8 are unacknowledged" (seed: u64) {
  scenario = Scenario { ..random_scenario(seed), writer: :crash }
  steps = history(scenario)
  readers_start = time_of(steps, "the writer seems dead") else panic("the readers always start")
  var written = 0, next_tick = 0ms, has_been_full = false
  for step in steps.filter(step => step.at < readers_start) {
    // Other events can share a tick's millisecond, and make room before the tick or after it.
    if step.at > next_tick {
      expect has_been_full
      next_tick = Duration.from_ms(step.at.ms().round_up(5))
    }

    if step.written > written {
      expect step.written == written + 1 and step.at == next_tick
      next_tick += 5ms
      has_been_full = false
    }

    expect step.written - step.acknowledged <= 8
    is_full = step.written - step.acknowledged == 8
    has_been_full = is_full or (has_been_full and step.at == next_tick)
    written = step.written
  }
}

test "readers start when the writer stops, or has acknowledged nothing for a second" (seed: u64) {
  scenario = random_scenario(seed)
  var acknowledged = 0, last_progress = 0ms
  for step in history(scenario) {
    if step.acknowledged > acknowledged { last_progress = step.at }
    acknowledged = step.acknowledged
    has_stopped = step.story.has("writer crashes") or step.story.has("writer stalls")
    expect has_stopped == (step.written == scenario.entries)
    expect step.actors.all(client => client == :writer)

    // The silence is noticed at the writer's next 5 ms tick.
    silence = step.at - last_progress
    expect silence < 1005ms
    if step.story.has("the writer seems dead") {
      expect has_stopped or silence >= 1s
      return
    }

    expect not has_stopped
  }

  panic("the readers never started")
}

test "with --acks 1, no reader searches until a dead node of the last group is back" {
  story = history(Scenario { acks: 1, failures: 1, outage: 2s }).flat_map(step => step.story)
  expect story.find_where(line => line.ends_with(" comes back")) is some(back)
    and story.find_where(line => line.contains(" searches ")) is some(first_search)
    and back < first_search
}

test "unanswered requests are repeated every 25 ms" {
  // With no spare, a timeout can only repeat what was asked. The window is full after 35 ms.
  steps = history(Scenario { nodes: 4, loss: 100, readers: 1, patience: 2s })
  client = each(Client.writer, :reader(0))
  times = steps.filter(step => step.at > 35ms and step.actors.has(client)).map(step => step.at)
  expect times.size > 30
  for at in 1..times.size { expect times[at] - times[at - 1] == 25ms }
}

test "a dead node is asked every 25 ms, and is lost once that has gone on for --lost-after" {
  lost_after = each(60ms, 75ms, 76ms, 2s)

  // Node 1 is dead, and node 4 is the first spare. It holds nothing, so it's only asked as a spare.
  scenario = Scenario { seed: 5, entries: 8, readers: 1, failures: 1, outage: 1h, loss: 0 }
  steps = history(Scenario { ..scenario, repair: true, lost_after })
  dead = times_asked(steps, 1)
  expect lost_after <= times_asked(steps, 4)[0] - dead[0] < lost_after + 50ms
  for at in 2..dead.size { expect dead[at] - dead[at - 1] == 25ms }
}
