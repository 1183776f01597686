// Drives a cluster through a scenario, on a simulated clock and an unreliable network. This decides
// only what happens when, and the cluster decides what comes of it.
import random
import ./agenda { Agenda }
import ./cluster { Cluster }
import ./layout { NodeId }
import ./narration
import ./network { Client, PacketId }
import ./patience { Patience, Standing, position_of }
import ./scenario { Scenario }
import ./survey { Survey }
import ./timeouts { timeout_interval, timeouts_in }

const entry_interval = 5ms
const max_unacknowledged = 8

// The readers take a writer for dead if it acknowledges nothing for this long.
const suspicion = 1s

// Faults are spread over about this long a recovery, so that they land in each of its steps.
const recovery_time = 150ms

// Of the packets that aren't lost, some are slow enough to cause timeouts, and some arrive twice.
const slow_percent = 3
const repeat_percent = 2

// When a client stops, this many of its requests that are on their way turn out not to have left
// it.
const unsent_percent = 50

type Event =
  | next_entry
  | timeout(Client)
  | arrival(PacketId)
  | node_fails
  | node_returns(NodeId)
  | writer_wakes
  | crash(Client)

pub type Stage =
  | writing(last_acknowledgment: Duration)  // The readers haven't started.
  | recovering                              // They have, though the writer may still be running.
  | repairing(before: Survey)               // `before` is the log as the repair found it.

pub type Simulation {
  pub readonly cluster: Cluster,
  pub readonly stage: Stage = :writing(0s),
  scenario: Scenario,
  rng: random.Rng,
  agenda: Agenda<Event>,
  patience: Patience,
  pub readonly crashed: Set<Client> = Set(),
  down: Set<NodeId> = Set(),
  has_writer_stopped: Bool = false,

  // While the writer is stalled, this has its events, which wait for it to wake.
  held: List<Event>? = none,
  story: List<Text> = [],
}
  // The window of README.md. It's written out, so that changing the constant breaks the claim.
  claim @cluster.writer.entries.size - @cluster.writer.acknowledged() <= 8

  // Nothing that's over a cap is ever simulated. Scenario's types see to that, and these are
  // written out so that loosening one of those types breaks a claim.
  claim @scenario.nodes <= 1_000_000 and @scenario.group <= 10_000 and @scenario.copies <= 100
  claim @scenario.entries <= 1_000_000 and @scenario.failures <= 1_000_000
  claim @scenario.readers <= 1000 and @scenario.patience <= 24h and @scenario.lost_after <= 24h
  claim @scenario.entries * @scenario.copies <= 10_000_000
  claim if @scenario.map { @scenario.entries * @scenario.nodes <= 10_000_000 }

pub fn Simulation.new(scenario: Scenario) -> Simulation {
  var agenda = Agenda<Event>(), rng = random.new(scenario.seed)
  agenda.add(0s, :next_entry)
  agenda.add(timeout_interval, :timeout(:writer))
  run_time = entry_interval * scenario.entries + recovery_time
  for _ in 0..scenario.failures { agenda.add(between(edit rng, 0s, run_time), :node_fails) }

  timeouts_before_lost = timeouts_in(scenario.lost_after)
  cluster = Cluster(
    scenario.quorums(),
    scenario.nodes,
    scenario.readers,
    timeouts_before_lost,
    scenario.repair_from,
  )
  Simulation { cluster, scenario, rng, agenda, patience: Patience(scenario.patience) }
}

// Runs one event. Returns false once everyone has finished or the patience has run out, unless that
// starts the repair.
pub fn Simulation.step(edit self) -> Bool {
  if @is_over() { return @start_repair(@agenda.now) }
  due = @agenda.next_due()
    else panic("a client that's running has a timer, and a packet an arrival")
  deadline = @patience.deadline()
  if due > deadline { return @start_repair(deadline) }

  event = @agenda.next() else panic("an event is due")
  if @held is not none and @waits_for_writer(event) {
    if edit @held is some(held) { held.push(event) }
    return true
  }

  first_new = @cluster.network.sent
  match event {
    :next_entry => @feed_writer()
    :timeout(client) => @time_out(client)
    :arrival(id) => @arrive(id)
    :node_fails => @fail_node()
    :node_returns(node) => @return_node(node)
    :writer_wakes => @wake_writer()
    :crash(client) => @crash(client)
  }

  for id in first_new..@cluster.network.sent { @transmit(id) }
  true
}

// Returns the lines of the story that have been told since the last call.
pub fn Simulation.take_story(edit self) -> List<Text> { replace(edit @story, []) }

pub fn Simulation.survey(self) -> Survey { Survey(@cluster, @down, @scenario.repair_from) }

fn Simulation.tell(edit self, line: Str) {
  time = "{@agenda.now.ms()}".pad_start(6)
  @story.push("{time} ms  {line}")
}

fn Simulation.is_over(self) -> Bool {
  if not @cluster.network.packets.is_empty() { return false }
  if @stage is :repairing(_) { return not @is_running(:repairer) }

  not @is_running(:writer) and @cluster.readers.all(reader => not @is_running(:reader(reader.id)))
}

// Returns false if there's no repair to start. Of all that was still to happen in the run, only the
// nodes' returns carry over.
fn Simulation.start_repair(edit self, at: Duration) -> Bool {
  is_sealed = @cluster.store.record.seal() is not none
  if not @scenario.repair or not is_sealed or @stage is :repairing(_) { return false }

  @stage = :repairing(@survey())
  for id in @cluster.network.packets.keys() { @cluster.discard(id) }
  @agenda.retain(event => event is :node_returns(_))
  @agenda.add(at - @agenda.now, :timeout(:repairer))
  @patience.renew(at)
  true
}

fn Simulation.feed_writer(edit self) {
  if not @is_running(:writer) { return }

  @agenda.add(entry_interval, :next_entry)
  written = @cluster.writer.entries.size
  has_more = written < @scenario.entries or @has_writer_stopped
  if has_more and written - @cluster.writer.acknowledged() < max_unacknowledged {
    @cluster.append("message {written}")
  }

  // It stops in the middle of sending its last entry, which leaves the end of the log in doubt.
  if not @has_writer_stopped and @cluster.writer.entries.size == @scenario.entries {
    @stop_writer()
  }

  :writing(last_acknowledgment) = @stage else return
  if @has_writer_stopped or @agenda.now - last_acknowledgment >= suspicion { @start_readers() }
}

fn Simulation.stop_writer(edit self) {
  @has_writer_stopped = true
  match @scenario.writer {
    :crash => @crash(:writer)
    :stall => {
      @tell("writer stalls")
      @held = []
      @agenda.add(between(edit @rng, 1ms, recovery_time), :writer_wakes)
    }
  }
}

fn Simulation.waits_for_writer(edit self, event: Event) -> Bool {
  match event {
    :next_entry | :timeout(:writer) => true
    :arrival(id) => match @cluster.network.packets[id] {
      :request(:writer, _) => @chance(unsent_percent)
      :reply(:writer, _) => true
      else => false
    }
    else => false
  }
}

fn Simulation.wake_writer(edit self) {
  held = @held.take() else panic("only a stalled writer wakes")
  @tell("writer wakes")
  for event in held { @agenda.add(between(edit @rng, 0s, 10ms), event) }
}

fn Simulation.crash(edit self, client: Client) {
  if not @is_running(client) { return }

  @tell("{narration.name(client)} crashes")
  @crashed.add(client)
}

// A spare's failure would seldom be noticed, so this picks a node that's in use.
fn Simulation.fail_node(edit self) {
  running = @cluster.store.record.layout.current().group.filter(node => not @down.has(node))
  node = @rng.choice(running) else return
  @tell("node {node} goes down")
  @down.add(node)
  @agenda.add(@scenario.outage, :node_returns(node))
}

fn Simulation.return_node(edit self, node: NodeId) {
  @tell("node {node} comes back")
  _ = @down.swap_remove(node)
}

fn Simulation.start_readers(edit self) {
  @tell("the writer seems dead")
  @stage = :recovering
  for id in 0..@cluster.readers.size {
    delay = between(edit @rng, 10ms, 40ms)
    @agenda.add(delay, :timeout(:reader(id)))
    if id < @scenario.reader_crashes {
      @agenda.add(delay + between(edit @rng, 0s, recovery_time), :crash(:reader(id)))
    }
  }
}

fn Simulation.time_out(edit self, client: Client) {
  if not @is_running(client) { return }

  standing = Standing(@cluster, client)
  @cluster.time_out(client)
  @agenda.add(timeout_interval, :timeout(client))
  if standing.has_progressed(@cluster, @down) { @patience.renew(@agenda.now) }
}

fn Simulation.transmit(edit self, id: PacketId) {
  delay = if @chance(slow_percent) {
    between(edit @rng, 10ms, 100ms)
  } else {
    between(edit @rng, 1ms, 10ms)
  }

  @agenda.add(delay, :arrival(id))
}

fn Simulation.arrive(edit self, id: PacketId) {
  is_lost = @is_lost(id)
  if @scenario.trace {
    fate = if is_lost { " (lost)" } else { "" }
    @tell("  {narration.describe(@cluster.network.packets[id])}{fate}")
  }

  if is_lost { return @cluster.discard(id) }

  @deliver(id)
  if @chance(repeat_percent) { @transmit(id) } else { @cluster.discard(id) }
}

// Delivers a packet, and notes what it changed.
fn Simulation.deliver(edit self, id: PacketId) {
  // A request to a node changes only that node, so there's nothing to note until the reply.
  packet = @cluster.network.packets[id]
  if packet is :request(_, :node(_, _)) { return @cluster.deliver(id) }

  client = packet.client()
  old_position = position_of(@cluster, client)
  old_version = @cluster.store.record.version
  old_status = narration.status(@cluster, client)
  @cluster.deliver(id)

  if position_of(@cluster, client) != old_position {
    @patience.renew(@agenda.now)

    // Until the readers start, only the writer gets further, by acknowledging an entry.
    if @stage is :writing(_) { @stage = :writing(@agenda.now) }
  }

  if @cluster.store.record.version != old_version { @tell_of_save(client) }

  if narration.status(@cluster, client) is some(status) and status != old_status {
    @tell("{narration.name(client)} {status.words()}")
  }
}

fn Simulation.tell_of_save(edit self, client: Client) {
  if client != :repairer {
    @tell("{narration.name(client)} saves {narration.record_change(@cluster.store.record)}")
  } else if @scenario.trace {
    @tell("repairer saves {narration.saved_move(@cluster)}")
  }
}

fn Simulation.is_lost(edit self, id: PacketId) -> Bool {
  if @chance(@scenario.loss) { return true }

  match @cluster.network.packets[id] {
    :request(_, :node(node, _)) if @down.has(node) => true
    :request(client, _) => @crashed.has(client) and @chance(unsent_percent)
    :reply(client, _) => @crashed.has(client)
  }
}

fn Simulation.is_running(self, client: Client) -> Bool {
  has_finished = match client {
    :writer => @cluster.writer.is_fenced
    :reader(id) => @cluster.readers[id].seal is not none
    :repairer => @cluster.repairer.is_finished()
  }

  not has_finished and not @crashed.has(client)
}

fn Simulation.chance(edit self, percent: Int) -> Bool { @rng.below(100) < percent }

fn between(edit rng: random.Rng, low: Duration, high: Duration) -> Duration {
  Duration.from_ms(rng.between(low.ms(), high.ms()))
}
