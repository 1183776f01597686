import ./audit { Audit, has_every_copy }
import ./drawn { random_scenario, random_start }
import ./network { Packet }
import ./reader { Reader }

pub fn finished_run(scenario: Scenario) -> Simulation {
  var simulation = Simulation(scenario)
  while simulation.step() {}
  simulation
}

// Runs to the end, and checks the rules after every event.
fn run(scenario: Scenario) -> Cluster {
  var simulation = Simulation(scenario)
  var audit = Audit(simulation.cluster, scenario.repair_from)
  while simulation.step() { expect audit.broken_rule(simulation.cluster) is none }
  simulation.cluster
}

test "every reader that survives learns the seal" (seed: u64) {
  scenario = random_scenario(seed)
  survivors = run(scenario).readers[scenario.reader_crashes..]
  expect survivors.all(reader => reader.seal is not none)
}

test "a reader once hung in this run, after swapping a node out and back in" {
  expect run(random_scenario(6725334241309985545)).readers[0].seal is not none
}

test "the log is sealed though a node never comes back" (seed: u64) {
  cluster = run(Scenario { seed, entries: 20, failures: 1, outage: 1h })
  expect cluster.store.record.seal() is not none
}

test "with its only node down, the log is never sealed" {
  scenario = Scenario { group: 1, nodes: 1, copies: 1, acks: 1, failures: 20, outage: 1h }
  expect run(Scenario { ..scenario, patience: 5s }).store.record.state == :recovering
}

test "the writer swaps out a failed node and carries on" {
  var swaps = 0
  for seed in 0..10 {
    writer = run(Scenario { seed: u64(seed), acks: 3, failures: 1, outage: 1h, loss: 0 }).writer
    expect writer.entries.size == 60
    swaps += writer.record.layout.segments.size - 1
  }

  expect swaps > 0  // A node may fail too late for the writer to notice, but not in every run.
}

test "a node that dies two seconds before the writer doesn't stop the seal" {
  quorums = Scenario { group: 5, acks: 1 }
  scenario = Scenario { ..quorums, seed: 66, entries: 1000, failures: 1, outage: 1h, loss: 0 }
  expect finished_run(scenario).cluster.store.record.seal() is not none
}

test "a reader gets past the hundreds of dead nodes that the writer swapped out" {
  faults = Scenario { group: 5, copies: 5, acks: 5, outage: 1h, loss: 0 }
  scenario = each(
    Scenario {
      ..faults,
      seed: 5,
      nodes: 3000,
      group: 1500,
      entries: 1500,
      failures: 250,
      patience: 10s,
    },
    Scenario { ..faults, seed: 14, nodes: 20_000, group: 10_000, entries: 10_000, failures: 1400 },
  )

  var simulation = Simulation(scenario), readers_start = 0s
  while simulation.step() {
    _ = simulation.take_story()
    if simulation.stage is :writing(_) { readers_start = simulation.agenda.now }
  }

  expect simulation.cluster.store.record.seal() is not none
  expect simulation.agenda.now - readers_start < 2s  // Trying each in turn takes over ten.
}

// Takes down for good all but `live` of the nodes outside an entry's group.
fn Simulation.kill_spares(edit self, edit rng: random.Rng, live: Size, entry: Size = 0) {
  group = @cluster.store.record.layout.segment_of(entry).group
  var spares =
    List.filled_by(@scenario.nodes, node => NodeId(node)).filter(node => not group.has(node))
  rng.shuffle(edit spares)
  @down.extend(spares[live..])
}

// A cluster with up to 200 spares, in which nothing fails unless a test says so.
fn with_many_spares(edit rng: random.Rng) -> Scenario {
  group = rng.between(2, 5)
  copies = rng.between(2, group)
  Scenario {
    seed: u64(rng.below(1_000_000)),
    nodes: group + rng.between(1, 200),
    group,
    copies,
    acks: copies,
    entries: 40,
    readers: rng.between(1, 3),
    failures: 0,
    loss: rng.below(25),
    patience: 1s,
  }
}

test "dead spares, however many, don't stop a seal while one live spare is left" (seed: u64) {
  var rng = random.new(seed)
  var simulation = Simulation(with_many_spares(edit rng))
  simulation.kill_spares(edit rng, live: 1)

  // The writer meets the dead spares too, unless the node fails as it ends.
  (fails_at, failed) = (each(10, 40), NodeId(rng.below(2)))
  while simulation.step() {
    if simulation.cluster.writer.entries.size >= fails_at or simulation.stage is :recovering {
      simulation.down.add(failed)
    }
  }

  // No spare helps with an entry whose nodes are all dead, since nobody can read it or deny it.
  record = simulation.cluster.store.record
  last = record.layout.current()
  has_dead_stripe = List
    .filled_by(last.group.size, at => record.layout.stripe(last.first + at))
    .any(stripe => stripe.all(node => simulation.down.has(node)))
  expect record.seal() is not none or has_dead_stripe
}

test "if every spare is dead, they don't put off the end of the run" (seed: u64) {
  var rng = random.new(seed)
  var simulation = Simulation(Scenario { ..with_many_spares(edit rng), entries: 8, loss: 0 })
  simulation.kill_spares(edit rng, live: 0)
  simulation.down.add(0)
  while simulation.step() { expect simulation.agenda.now < 2s }
}

test "a stalled writer wakes, and is fenced out" (seed: u64) {
  writer = run(Scenario { seed, entries: 5, writer: :stall }).writer
  expect writer.is_fenced
}

test "an empty log is sealed with length 0" {
  expect run(Scenario { entries: 0 }).readers[0].seal?.length == 0
}

test "if nothing gets through, the run ends with the log still open" {
  expect run(Scenario { loss: 100, patience: 3s }).store.record.state == :open
}

test "some seeds make readers find different ends" {
  var races = 0
  for seed in 0..100 {
    cluster = run(Scenario { seed: u64(seed), entries: 5, failures: 0 })
    proposed = cluster.readers.filter_map(reader => reader.proposal()?.state)
    lengths =
      proposed.filter_map(state => if state is :sealed(seal) { some(seal.length) } else { none })
    if Set.of(lengths).size > 1 { races += 1 }
  }

  expect races > 0
}

test "a repair restores every copy, if the nodes come back in time" (seed: u64) {
  expect has_every_copy(run(Scenario { ..random_scenario(seed), repair: true }))
}

test "a repair restores every copy, even if it takes slow nodes for lost" (seed: u64) {
  lost_after = Duration.from_ms(Int(1 + seed % 100))
  expect has_every_copy(run(Scenario { ..random_scenario(seed), repair: true, lost_after }))
}

test "a repair of the tail restores its copies and ends, whoever it takes for lost" (seed: u64) {
  lost_after = each(Duration.from_ms(Int(1 + seed % 100)), 2s)
  repair_from = random_start(seed)
  cluster = run(Scenario { ..random_scenario(seed), repair: true, lost_after, repair_from })
  expect cluster.repairer.is_finished() and has_every_copy(cluster, repair_from)
}

test "dead spares, however many, don't keep a range from moving to the lowest live one" (
  seed: u64,
) {
  var rng = random.new(seed)
  drawn = with_many_spares(edit rng)

  // The shorter one takes slow nodes for lost, so which spare it ends on is up to chance.
  is_hasty = each(false, true)
  lost_after = Duration.from_ms(if is_hasty { rng.between(1, 50) } else { rng.between(500, 1500) })
  repair_from = rng.below(30)
  var simulation = Simulation(Scenario {
    ..drawn,
    repair: true,
    repair_from,
    lost_after,
    patience: lost_after + 1s,
  })

  while simulation.stage is not :repairing(_) and simulation.step() {}
  length = simulation.cluster.store.record.seal()?.length else return
  if length <= repair_from { return }

  // Every entry has all its copies, so the last range can be read without one of its nodes.
  (last, start) = (length - 1, simulation.agenda.now)
  layout = copy simulation.cluster.store.record.layout
  failed = layout.stripe(last)[0]
  simulation.kill_spares(
    edit rng,
    live: min(rng.between(1, 3), drawn.nodes - drawn.group),
    entry: last,
  )
  simulation.down.add(failed)
  while simulation.step() {}

  old_group = layout.segment_of(last).group
  spare = List
    .filled_by(drawn.nodes, node => NodeId(node))
    .filter(node => not old_group.has(node) and not simulation.down.has(node))[0]
  after = simulation.survey().ranges[layout.range_of(last)]
  expect after.short == 0
  if is_hasty { return }
  expect after.segment.group == old_group.map(node => if node == failed { spare } else { node })

  // It waits for the failed node, for its first spare, and then for all the others at once.
  expect simulation.patience.last_progress - start < lost_after * 3 + 2s
}

test "a repair whose spares are all dead ends, in a time that doesn't depend on how many" (
  seed: u64,
) {
  var rng = random.new(seed)
  drawn = Scenario { ..with_many_spares(edit rng), loss: 0 }
  var simulation = Simulation(Scenario { ..drawn, repair: true, lost_after: 500ms, patience: 1.5s })
  while simulation.stage is not :repairing(_) { expect simulation.step() }

  start = simulation.agenda.now
  simulation.kill_spares(edit rng, live: 0)
  simulation.down.add(simulation.cluster.store.record.layout.stripe(0)[0])
  while simulation.step() { expect simulation.agenda.now - start < 4s }
}

test "the repairer once read from a node in this run, just after the store had saved its move" {
  expect has_every_copy(run(Scenario { ..random_scenario(5001), repair: true, lost_after: 2ms }))
}

// The tests below check that the faults are the ones that NOTES.md and the options promise. They
// write the numbers out, so that a change to one of the simulator's constants is noticed.

// `delay` is counted from when the packet was sent, or else from when it last arrived.
data Arrival { packet: Packet, delay: Duration, is_lost: Bool, is_repeated: Bool }

// One event of a run.
data Step {
  at: Duration,
  story: List<Text>,
  arrival: Arrival?,
  actors: List<Client>,  // the clients that changed or sent something
  written: Size,
  acknowledged: Size,
  group: List<NodeId>,   // the record's current group
  stages: List<Text>,    // how far each reader has got
  has_detour: Bool,      // someone swapped in a spare that's down, while another is up
  untried_spares: Size,  // how many the repairer has picked
}

fn history(scenario: Scenario) -> List<Step> {
  var simulation = Simulation(Scenario { ..scenario, trace: true })
  var steps = List<Step>(), left_at = Map<PacketId, Duration>()
  loop {
    var agenda = copy simulation.agenda
    event = agenda.next()
    before = copy simulation.cluster
    had_repair_started = simulation.stage is :repairing(_)
    if not simulation.step() { return steps }

    // No event ran.
    if not had_repair_started and simulation.stage is :repairing(_) { continue }

    after = simulation.cluster
    at = agenda.now
    story = simulation.take_story().map(line => "{line.cut_text(" ms  ").1 else ""}")
    var step = Step {
      at,
      story,
      arrival: none,
      actors: actors(before, after),
      written: after.writer.entries.size,
      acknowledged: after.writer.replication.end,
      group: after.store.record.layout.current().group,
      stages: after.readers.map(reader => stage(reader)),
      has_detour: has_detour(before, after, simulation.down),
      untried_spares: after.repairer.repair?.outreach.untried_spares else 0,
    }

    // An arrival that the trace doesn't show is waiting for a stalled writer.
    if event is some(:arrival(id)) and step.story.first() is some(line) {
      packet = before.network.packets[id]
      is_lost = line.ends_with("(lost)")
      is_repeated = after.network.packets.has(id)
      step.arrival = Arrival { packet, delay: at - left_at[id], is_lost, is_repeated }
      left_at[id] = at

      // The trace tells the truth: a lost packet does nothing, and any other request is answered.
      sent = after.network.sent - before.network.sent
      if is_lost {
        expect sent == 0 and step.actors.is_empty() and not is_repeated
        expect after.nodes == before.nodes and after.store == before.store
      } else if packet is :request(_, _) {
        expect sent == 1
      }
    }

    for id in before.network.sent..after.network.sent { left_at[id] = at }
    steps.push(step)
  }
}

fn stage(reader: Reader) -> Text {
  match reader.phase {
    :opening => "opening"
    :fencing(_) => "fencing"
    :searching(search) => if search.step == :finished { "done" } else { "at {search.entry()}" }
  }
}

// The group that the writer, and then each reader, would send an entry to.
fn groups_in_use(cluster: Cluster) -> List<List<NodeId>?> {
  var groups: List<List<NodeId>?> = [cluster.writer.replication.layout.current().group]
  for reader in cluster.readers {
    groups.push(
      if reader.phase is :searching(search) {
        search.replication.layout.current().group
      } else {
        none
      }
    )
  }

  groups
}

fn has_detour(before: Cluster, after: Cluster, down: Set<NodeId>) -> Bool {
  old_groups = groups_in_use(before)
  for at, in_use in groups_in_use(after) {
    (some(old_group), some(group)) = (old_groups[at], in_use) else continue
    if not group.any(node => down.has(node) and not old_group.has(node)) { continue }
    for node in 0..after.nodes.size {
      if not down.has(node) and not group.has(node) { return true }
    }
  }

  false
}

fn actors(before: Cluster, after: Cluster) -> List<Client> {
  var clients = List<Client>()
  if after.writer != before.writer { clients.push(:writer) }
  for id, reader in after.readers {
    if reader != before.readers[id] { clients.push(:reader(id)) }
  }

  if after.repairer != before.repairer { clients.push(:repairer) }
  for id in before.network.sent..after.network.sent {
    if after.network.packets[id] is :request(client, _) { clients.push_unique(client) }
  }

  clients
}

// Allows four standard deviations, and needs enough trials for that to be within `points` of
// `percent`. The seeds are fixed, so a test that passes once passes every time.
fn is_about(percent: Int, hits: Int, trials: Int, points: F64 = 0.5) -> Bool {
  share = F64(percent) / 100.0
  margin = 4.0 * (share * (1.0 - share) / F64(trials)).sqrt()
  expect margin * 100.0 <= points
  (F64(hits) / F64(trials) - share).abs() <= margin
}

// These are whole runs, since cutting one short would leave out slow packets. The writer only
// stalls and no node fails, so it's the network that loses any that are lost.
fn many_arrivals(loss: Int) -> List<Arrival> {
  var arrivals = List<Arrival>(), seed: u64 = 0
  while arrivals.size < 80_000 {
    seed += 1
    steps = history(Scenario { seed, loss, writer: :stall, failures: 0, entries: 10 })
    arrivals.append(steps.filter_map(step => step.arrival))
  }

  arrivals
}

test "--loss is the share of packets that are lost, and of the rest 3% are slow and 2% repeat" {
  set_time_limit(120s)
  loss = each(0, 5, 30)
  arrivals = many_arrivals(loss)
  requests = arrivals.filter(arrival => arrival.packet is :request(_, _))
  replies = arrivals.filter(arrival => arrival.packet is :reply(_, _))
  expect is_about(loss, requests.count(arrival => arrival.is_lost), requests.size, points: 1.5)
  expect is_about(loss, replies.count(arrival => arrival.is_lost), replies.size, points: 1.5)

  delivered = arrivals.filter(arrival => not arrival.is_lost)
  expect is_about(2, delivered.count(arrival => arrival.is_repeated), delivered.size)

  // A stall holds up the writer's packets, so only the readers' show the network's own delays.
  delays =
    delivered.filter(arrival => arrival.packet.client() != :writer).map(arrival => arrival.delay)
  expect is_about(3, delays.count(delay => delay > 10ms), delays.size)
  expect delays.min() == 1ms and delays.max() == 100ms
}

// When the story tells this line, if it does.
fn time_of(steps: [Step], line: Str) -> Duration? {
  steps.first_where(step => step.story.has("{line}"))?.at
}

test "with --acks 1, no reader searches until a dead node of the last group is back" {
  story = history(Scenario { acks: 1, failures: 1, outage: 2s }).flat_map(step => step.story)
  expect story.find_where(line => line.ends_with(" comes back")) is some(back)
    and story.find_where(line => line.contains(" searches ")) is some(first_search)
    and back < first_search
}

test "a node of the group goes down for exactly --outage, and is deaf just for that long" (
  seed: u64,
) {
  scenario = Scenario { ..random_scenario(seed), loss: 0, writer: :stall, reader_crashes: 0 }
  var down_since = Map<NodeId, Duration>(), failures = 0
  for step in history(scenario) {
    for _, since in down_since { expect step.at <= since + scenario.outage }
    for node in 0..scenario.nodes {
      if step.story.has("node {node} goes down") {
        expect step.group.has(node) and not down_since.has(node)
        down_since[node] = step.at
        failures += 1
      } else if step.story.has("node {node} comes back") {
        expect down_since.swap_remove(node) == step.at - scenario.outage
      }
    }

    if step.arrival is some(arrival) {
      is_for_down_node = arrival.packet is :request(_, :node(node, _)) and down_since.has(node)
      expect arrival.is_lost == is_for_down_node
    }
  }

  expect failures <= scenario.failures
}

test "each of --failures happens, if the run lasts and a node is left to fail" (seed: u64) {
  // Nothing gets through, so the run lasts until its patience is gone.
  failures = u32(seed % 7)
  steps = history(Scenario { seed, failures, outage: 1h, entries: 8, loss: 100, patience: 300ms })
  expect steps.count(step => step.story.any(line => line.ends_with("goes down")))
    == min(failures, 4)
}

fn clients_of(scenario: Scenario) -> List<(Client, Text)> {
  var clients: List<(Client, Text)> = [(:writer, "writer")]
  for id in 0..scenario.readers { clients.push((:reader(id), "reader {id}")) }
  clients
}

// The steps after the one that tells of a client's crash. There are none if it never crashes.
fn after_crash(steps: [Step], name: Str) -> [Step] {
  crash = steps.find_where(step => step.story.has("{name} crashes")) else return []
  steps[crash + 1..]
}

test "a client that has crashed hears nothing and does nothing" (seed: u64) {
  scenario = random_scenario(seed)
  steps = history(scenario)
  for (client, name) in clients_of(scenario) {
    for step in after_crash(steps, name) {
      expect not step.actors.has(client)
      if step.arrival is some(arrival) and arrival.packet is :reply(to, _) and to == client {
        expect arrival.is_lost
      }
    }
  }
}

test "the first --reader-crashes readers crash unless they finish first, and no others do" (
  seed: u64,
) {
  scenario = random_scenario(seed)
  steps = history(scenario)
  for id in 0..scenario.readers {
    has_crashed = time_of(steps, "reader {id} crashes") is not none
    has_finished =
      steps.any(step => step.story.any(line => line.starts_with("reader {id} accepts")))
    expect has_crashed != has_finished
    expect id < scenario.reader_crashes or has_finished
  }
}

test "readers crash in every step of a recovery" {
  var last_acts = Set<Text>()
  for seed in 0..100 {
    steps = history(Scenario { seed: u64(seed), entries: 2, readers: 2, reader_crashes: 1 })
    if time_of(steps, "reader 0 crashes") is none { continue }
    acts = steps.flat_map(step => step.story).filter(line => {
      line.starts_with("reader 0 ")
        and not line.contains(" saves ")
        and not line.ends_with("crashes")
    })

    last_acts.add(acts.last().map(line => "{line.words().get(2) else ""}") else "nothing")
  }

  expect last_acts == Set.of(["nothing", "fences", "searches", "restored"])
}

test "half of the requests that a client has on their way when it crashes are lost" {
  set_time_limit(120s)
  (client, name) = each((Client.writer, "writer"), (:reader(0), "reader 0"))
  var requests = List<Arrival>()
  for seed in 0..1000 {
    scenario = Scenario { seed: u64(seed), loss: 0, failures: 0, entries: 3, readers: 2 }
    for step in after_crash(history(Scenario { ..scenario, reader_crashes: 1 }), name) {
      if step.arrival is some(arrival) and arrival.packet is :request(from, _) and from == client {
        requests.push(arrival)
      }
    }
  }

  expect is_about(50, requests.count(request => request.is_lost), requests.size, points: 7.0)
}

test "the writer takes an entry every 5 ms, whenever fewer than 8 are unacknowledged" (seed: u64) {
  scenario = Scenario { ..random_scenario(seed), writer: :crash }
  steps = history(scenario)
  readers_start = time_of(steps, "the writer seems dead") else panic("the readers always start")
  var written = 0, next_tick = 0ms, has_been_full = false
  for step in steps.filter(step => step.at < readers_start) {
    // Other events can share a tick's millisecond, and make room before the tick or after it.
    if step.at > next_tick {
      expect has_been_full
      next_tick = Duration.from_ms(step.at.ms().round_up(5))
    }

    if step.written > written {
      expect step.written == written + 1 and step.at == next_tick
      next_tick += 5ms
      has_been_full = false
    }

    expect step.written - step.acknowledged <= 8
    is_full = step.written - step.acknowledged == 8
    has_been_full = is_full or (has_been_full and step.at == next_tick)
    written = step.written
  }
}

test "readers start when the writer stops, or has acknowledged nothing for a second" (seed: u64) {
  scenario = random_scenario(seed)
  var acknowledged = 0, last_progress = 0ms
  for step in history(scenario) {
    if step.acknowledged > acknowledged { last_progress = step.at }
    acknowledged = step.acknowledged
    has_stopped = step.story.has("writer crashes") or step.story.has("writer stalls")
    expect has_stopped == (step.written == scenario.entries)
    expect step.actors.all(client => client == :writer)

    // The silence is noticed at the writer's next 5 ms tick.
    silence = step.at - last_progress
    expect silence < 1005ms
    if step.story.has("the writer seems dead") {
      expect has_stopped or silence >= 1s
      return
    }

    expect not has_stopped
  }

  panic("the readers never started")
}

test "a stalled writer does nothing until it wakes" (seed: u64) {
  var is_stalled = false
  for step in history(Scenario { ..random_scenario(seed), writer: :stall }) {
    expect not (is_stalled and step.actors.has(:writer))
    if step.story.has("writer stalls") { is_stalled = true }
    if step.story.has("writer wakes") { is_stalled = false }
  }

  expect not is_stalled
}

test "unanswered requests are repeated every 25 ms" {
  // With no spare, a timeout can only repeat what was asked. The window is full after 35 ms.
  steps = history(Scenario { nodes: 4, loss: 100, readers: 1, patience: 2s })
  client = each(Client.writer, :reader(0))
  times = steps.filter(step => step.at > 35ms and step.actors.has(client)).map(step => step.at)
  expect times.size > 30
  for at in 1..times.size { expect times[at] - times[at - 1] == 25ms }
}

test "--patience cuts a run off once nobody has got further for that long, and no sooner" (
  seed: u64,
) {
  scenario = random_scenario(seed)
  patience = Duration.from_ms(Int(1 + seed % 150))
  var expected = List<Step>(), last_progress = 0ms
  var reached = (0, List<Text>.filled(scenario.readers, "opening"))
  for step in history(scenario) {
    if step.at - last_progress > patience { break }
    expected.push(step)
    if step.has_detour or (step.acknowledged, step.stages) != reached { last_progress = step.at }
    reached = (step.acknowledged, step.stages)
  }

  expect history(Scenario { ..scenario, patience }) == expected
}

// Some of these are cut off after the seal, while the writer or a reader is still at work.
fn impatient_scenario(seed: u64) -> Scenario {
  Scenario { ..random_scenario(seed), patience: Duration.from_ms(Int(30 + seed % 300)) }
}

test "a repair follows the same run, and then only the repairer acts and nodes come back" (
  seed: u64,
) {
  scenario = if each(false, true) { impatient_scenario(seed) } else { random_scenario(seed) }
  plain = history(scenario)
  steps = history(Scenario { ..scenario, repair: true })
  expect steps[..plain.size] == plain

  is_sealed =
    plain.any(step => step.story.any(line => line.contains(" saves ") and line.contains("sealed")))
  expect (steps.size > plain.size) == is_sealed
  for step in steps[plain.size..] {
    expect step.actors.all(client => client == :repairer)
    expect step.story.all(line => line.contains("repairer") or line.ends_with(" comes back"))
  }
}

// The copy that a step tells the repairer of, if any.
fn copy_reported(step: Step) -> (NodeId, Size)? {
  arrival = try step.arrival
  :reply(:repairer, :node(node, :found(entry, _) | :copied(entry))) =
    arrival.packet else return none
  if arrival.is_lost { none } else { (node, entry) }
}

test "a repair has --patience afresh, and again for each new copy, untried spare and move" (
  seed: u64,
) {
  scenario = Scenario { ..impatient_scenario(seed), lost_after: 50ms }
  plain = history(scenario)
  steps = history(Scenario { ..scenario, repair: true })[plain.size..]
  start = steps.first()?.at else return
  expect 0s <= start - plain[plain.size - 1].at <= scenario.patience

  var known = Set<(NodeId, Size)>(), last_progress = start, untried_spares = 0
  for step in steps {
    expect step.at - last_progress <= scenario.patience
    is_new_copy = copy_reported(step) is some(held) and known.add(held)
    has_picked = step.untried_spares > untried_spares
    untried_spares = step.untried_spares
    if is_new_copy or has_picked or step.story.any(line => line.starts_with("repairer saves")) {
      last_progress = step.at
    }
  }

  // An unfinished repairer has a timeout every 25 ms, and the next one would have been too late.
  has_finished = run(Scenario { ..scenario, repair: true }).repairer.is_finished()
  expect has_finished or steps[steps.size - 1].at + 25ms - last_progress > scenario.patience
}

test "a node that comes back just after --patience ended the run is back for the repair" {
  var found = 0
  for seed in 0..1000 {
    scenario = Scenario { ..impatient_scenario(u64(seed)), failures: 1, outage: 1h }
    simulation = finished_run(scenario)
    if simulation.is_over() or simulation.cluster.store.record.seal() is none { continue }
    [node] = simulation.down.keys() else continue

    // With this outage, the node's return is the first event that's too late for the run.
    back = simulation.patience.last_progress + scenario.patience + 1us
    outage = back - (time_of(history(scenario), "node {node} goes down") else panic("it's down"))
    steps = history(Scenario { ..scenario, outage, repair: true })
    expect time_of(steps, "node {node} comes back") == back
    found += 1
  }

  expect found > 0
}

// When the repairer sent its requests to a node, in order.
fn times_asked(steps: [Step], node: NodeId) -> List<Duration> {
  steps
    .filter_map(step => {
      arrival = try step.arrival
      :request(:repairer, :node(asked, _)) = arrival.packet else return none
      if asked == node { some(step.at - arrival.delay) } else { none }
    })
    .sorted()
}

test "a dead node is asked every 25 ms, and is lost once that has gone on for --lost-after" {
  lost_after = each(60ms, 75ms, 76ms, 2s)

  // Node 1 is dead, and node 4 is the first spare. It holds nothing, so it's only asked as a spare.
  scenario = Scenario { seed: 5, entries: 8, readers: 1, failures: 1, outage: 1h, loss: 0 }
  steps = history(Scenario { ..scenario, repair: true, lost_after })
  dead = times_asked(steps, 1)
  expect lost_after <= times_asked(steps, 4)[0] - dead[0] < lost_after + 50ms
  for at in 2..dead.size { expect dead[at] - dead[at - 1] == 25ms }
}
