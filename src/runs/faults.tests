// Checks that the faults are the ones that NOTES.md and the options promise. These tests write the
// numbers out, so that a change to one of the simulator's constants is noticed.
import ../drawn { random_scenario }
import ../layout { NodeId }
import ../network { Client }
import ../scenario { Scenario }
import ./history { Arrival, Step, history, time_of }

// Allows four standard deviations, and needs enough trials for that to be within `points` of
// `percent`. The seeds are fixed, so a test that passes once passes every time.
fn is_about(percent: Int, hits: Int, trials: Int, points: F64 = 0.5) -> Bool {
  share = F64(percent) / 100.0
  margin = 4.0 * (share * (1.0 - share) / F64(trials)).sqrt()
  expect margin * 100.0 <= points
  (F64(hits) / F64(trials) - share).abs() <= margin
}

// These are whole runs, since cutting one short would leave out slow packets. The writer only
// stalls and no node fails, so it's the network that loses any that are lost.
fn many_arrivals(loss: Int) -> List<Arrival> {
  var arrivals = List<Arrival>(), seed: u64 = 0
  while arrivals.size < 80_000 {
    seed += 1
    steps = history(Scenario { seed, loss, writer: :stall, failures: 0, entries: 10 })
    arrivals.append(steps.filter_map(step => step.arrival))
  }

  arrivals
}

fn clients_of(scenario: Scenario) -> List<(Client, Text)> {
  var clients: List<(Client, Text)> = [(:writer, "writer")]
  for id in 0..scenario.readers { clients.push((:reader(id), "reader {id}")) }
  clients
}

// The steps after the one that tells of a client's crash. There are none if it never crashes.
fn after_crash(steps: [Step], name: Str) -> [Step] {
  crash = steps.find_where(step => step.story.has("{name} crashes")) else return []
  steps[crash + 1..]
}

test "--loss is the share of packets that are lost, and of the rest 3% are slow and 2% repeat" {
  set_time_limit(120s)
  loss = each(0, 5, 30)
  arrivals = many_arrivals(loss)
  requests = arrivals.filter(arrival => arrival.packet is :request(_, _))
  replies = arrivals.filter(arrival => arrival.packet is :reply(_, _))
  expect is_about(loss, requests.count(arrival => arrival.is_lost), requests.size, points: 1.5)
  expect is_about(loss, replies.count(arrival => arrival.is_lost), replies.size, points: 1.5)

  delivered = arrivals.filter(arrival => not arrival.is_lost)
  expect is_about(2, delivered.count(arrival => arrival.is_repeated), delivered.size)

  // A stall holds up the writer's packets, so only the readers' show the network's own delays.
  delays =
    delivered.filter(arrival => arrival.packet.client() != :writer).map(arrival => arrival.delay)
  expect is_about(3, delays.count(delay => delay > 10ms), delays.size)
  expect delays.min() == 1ms and delays.max() == 100ms
}

test "a node of the group goes down for exactly --outage, and is deaf just for that long" (
  seed: u64,
) {
  scenario = Scenario { ..random_scenario(seed), loss: 0, writer: :stall, reader_crashes: 0 }
  var down_since = Map<NodeId, Duration>(), failures = 0
  for step in history(scenario) {
    for _, since in down_since { expect step.at <= since + scenario.outage }
    for node in 0..scenario.nodes {
      if step.story.has("node {node} goes down") {
        expect step.group.has(node) and not down_since.has(node)
        down_since[node] = step.at
        failures += 1
      } else if step.story.has("node {node} comes back") {
        expect down_since.swap_remove(node) == step.at - scenario.outage
      }
    }

    if step.arrival is some(arrival) {
      is_for_down_node = arrival.packet is :request(_, :node(node, _)) and down_since.has(node)
      expect arrival.is_lost == is_for_down_node
    }
  }

  expect failures <= scenario.failures
}

test "each of --failures happens, if the run lasts and a node is left to fail" (seed: u64) {
  // Nothing gets through, so the run lasts until its patience is gone.
  failures = u32(seed % 7)
  steps = history(Scenario { seed, failures, outage: 1h, entries: 8, loss: 100, patience: 300ms })
  expect steps.count(step => step.story.any(line => line.ends_with("goes down")))
    == min(failures, 4)
}

test "a client that has crashed hears nothing and does nothing" (seed: u64) {
  scenario = random_scenario(seed)
  steps = history(scenario)
  for (client, name) in clients_of(scenario) {
    for step in after_crash(steps, name) {
      expect not step.actors.has(client)
      if step.arrival is some(arrival) and arrival.packet is :reply(to, _) and to == client {
        expect arrival.is_lost
      }
    }
  }
}

test "the first --reader-crashes readers crash unless they finish first, and no others do" (
  seed: u64,
) {
  scenario = random_scenario(seed)
  steps = history(scenario)
  for id in 0..scenario.readers {
    has_crashed = time_of(steps, "reader {id} crashes") is not none
    has_finished =
      steps.any(step => step.story.any(line => line.starts_with("reader {id} accepts")))
    expect has_crashed != has_finished
    expect id < scenario.reader_crashes or has_finished
  }
}

test "readers crash in every step of a recovery" {
  var last_acts = Set<Text>()
  for seed in 0..100 {
    steps = history(Scenario { seed: u64(seed), entries: 2, readers: 2, reader_crashes: 1 })
    if time_of(steps, "reader 0 crashes") is none { continue }
    acts = steps.flat_map(step => step.story).filter(line => {
      line.starts_with("reader 0 ")
        and not line.contains(" saves ")
        and not line.ends_with("crashes")
    })

    last_acts.add(acts.last().map(line => "{line.words().get(2) else ""}") else "nothing")
  }

  expect last_acts == Set.of(["nothing", "fences", "searches", "restored"])
}

test "half of the requests that a client has on their way when it crashes are lost" {
  set_time_limit(120s)
  (client, name) = each((Client.writer, "writer"), (:reader(0), "reader 0"))
  var requests = List<Arrival>()
  for seed in 0..1000 {
    scenario = Scenario { seed: u64(seed), loss: 0, failures: 0, entries: 3, readers: 2 }
    for step in after_crash(history(Scenario { ..scenario, reader_crashes: 1 }), name) {
      if step.arrival is some(arrival) and arrival.packet is :request(from, _) and from == client {
        requests.push(arrival)
      }
    }
  }

  expect is_about(50, requests.count(request => request.is_lost), requests.size, points: 7.0)
}

test "a stalled writer does nothing until it wakes" (seed: u64) {
  var is_stalled = false
  for step in history(Scenario { ..random_scenario(seed), writer: :stall }) {
    expect not (is_stalled and step.actors.has(:writer))
    if step.story.has("writer stalls") { is_stalled = true }
    if step.story.has("writer wakes") { is_stalled = false }
  }

  expect not is_stalled
}
