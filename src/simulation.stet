// Drives a cluster through a scenario, on a simulated clock and an unreliable network. This decides
// only what happens when, and the cluster decides what comes of it.
import random
import ./agenda { Agenda }
import ./cluster { Cluster }
import ./network { Client, PacketId }
import ./scenario { Scenario }

const entry_interval = 5ms
const max_unacknowledged = 8
const timeout = 25ms

// The readers take a writer for dead if it acknowledges nothing for this long.
const suspicion = 1s

// Of the packets that aren't lost, some are slow enough to cause timeouts, and some arrive twice.
const slow_percent = 3
const repeat_percent = 2

type Event = next_entry | timeout(Client) | arrival(PacketId)

pub type Simulation {
  pub readonly cluster: Cluster,
  scenario: Scenario,
  rng: random.Rng,
  agenda: Agenda<Event>,
  crashed: Set<Client> = Set(),
  have_readers_started: Bool = false,
  last_progress: Duration = 0s,
}

pub fn Simulation.new(scenario: Scenario) -> Simulation {
  var agenda = Agenda<Event>()
  agenda.add(0s, :next_entry)
  agenda.add(timeout, :timeout(:writer))
  cluster = Cluster(scenario.quorums(), scenario.nodes, scenario.readers)
  Simulation { cluster, scenario, rng: random.new(scenario.seed), agenda }
}

// Runs one event. Returns false once nothing is left to happen, or the patience has run out.
pub fn Simulation.step(edit self) -> Bool {
  event = @agenda.next() else return false
  if @agenda.now - @last_progress > @scenario.patience { return false }

  first_new = @cluster.network.sent
  match event {
    :next_entry => @feed_writer()
    :timeout(client) => @time_out(client)
    :arrival(id) => @arrive(id)
  }

  for id in first_new..@cluster.network.sent { @transmit(id) }
  true
}

fn Simulation.feed_writer(edit self) {
  if not @is_running(:writer) { return }

  sent = @cluster.writer.entries.size
  if sent < @scenario.entries and sent - @cluster.writer.acknowledged() < max_unacknowledged {
    @cluster.append("message {sent}")
  }

  // It stops in the middle of sending its last entry, which leaves the end of the log in doubt.
  if @cluster.writer.entries.size == @scenario.entries { return @stop_writer() }
  if @agenda.now - @last_progress >= suspicion { @start_readers() }
  @agenda.add(entry_interval, :next_entry)
}

fn Simulation.stop_writer(edit self) {
  @crashed.add(:writer)
  @start_readers()
}

fn Simulation.start_readers(edit self) {
  if @have_readers_started { return }

  @have_readers_started = true
  for id in 0..@scenario.readers { @agenda.add(@between(10ms, 40ms), :timeout(:reader(id))) }
}

fn Simulation.time_out(edit self, client: Client) {
  if not @is_running(client) { return }

  @cluster.time_out(client)
  @agenda.add(timeout, :timeout(client))
}

fn Simulation.transmit(edit self, id: PacketId) {
  delay = if @chance(slow_percent) { @between(10ms, 100ms) } else { @between(1ms, 10ms) }
  @agenda.add(delay, :arrival(id))
}

fn Simulation.arrive(edit self, id: PacketId) {
  if @is_lost(id) { return @cluster.discard(id) }

  client = @cluster.network.packets[id].client()
  was = @progress(client)
  @cluster.deliver(id)
  if @progress(client) > was { @last_progress = @agenda.now }
  if @chance(repeat_percent) { @transmit(id) } else { @cluster.discard(id) }
}

fn Simulation.is_lost(edit self, id: PacketId) -> Bool {
  if @chance(@scenario.loss) { return true }

  match @cluster.network.packets[id] {
    // A client's last requests may not have left it when it crashed.
    :request(client, _) => @crashed.has(client) and @chance(50)
    :reply(client, _) => @crashed.has(client)
  }
}

// A number that grows as a client gets through its work.
fn Simulation.progress(self, client: Client) -> Int {
  :reader(id) = client else return @cluster.writer.acknowledged()
  match @cluster.readers[id].phase {
    :opening => 0
    :fencing(_) => 1
    :searching(search) => 2 + search.entry() + Int(search.step == :finished)
  }
}

fn Simulation.is_running(self, client: Client) -> Bool {
  has_finished = match client {
    :writer => @cluster.writer.is_fenced
    :reader(id) => @cluster.readers[id].seal is not none
  }

  not has_finished and not @crashed.has(client)
}

fn Simulation.chance(edit self, percent: Int) -> Bool { @rng.below(100) < percent }

fn Simulation.between(edit self, low: Duration, high: Duration) -> Duration {
  Duration.from_ms(@rng.between(low.ms(), high.ms()))
}
