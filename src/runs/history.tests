// Records each event of a run, for the tests of the faults, the timing and --patience.
import ../cluster { Cluster }
import ../layout { NodeId }
import ../network { Client, Packet, PacketId }
import ../reader { Reader }
import ../scenario { Scenario }
import ../simulation { Simulation, down_nodes, next_event }

// `delay` is counted from when the packet was sent, or else from when it last arrived.
pub data Arrival { packet: Packet, delay: Duration, is_lost: Bool, is_repeated: Bool }

// One event of a run.
pub data Step {
  at: Duration,
  story: List<Text>,
  arrival: Arrival?,
  actors: List<Client>,  // the clients that changed or sent something
  written: Size,
  acknowledged: Size,
  group: List<NodeId>,   // the record's current group
  stages: List<Text>,    // how far each reader has got
  has_detour: Bool,      // someone swapped in a spare that's down, while another is up
  untried_spares: Size,  // how many the repairer has picked
}

pub fn history(scenario: Scenario) -> List<Step> {
  var simulation = Simulation(Scenario { ..scenario, trace: true })
  var steps = List<Step>(), left_at = Map<PacketId, Duration>()
  loop {
    next = next_event(simulation)
    before = copy simulation.cluster
    had_repair_started = simulation.stage is :repairing(_)
    if not simulation.step() { return steps }

    // No event ran.
    if not had_repair_started and simulation.stage is :repairing(_) { continue }

    after = simulation.cluster
    (at, arriving) = next else panic("an event ran")
    story = simulation.take_story().map(line => "{line.cut_text(" ms  ").1 else ""}")
    var step = Step {
      at,
      story,
      arrival: none,
      actors: actors(before, after),
      written: after.writer.entries.size,
      acknowledged: after.writer.replication.end,
      group: after.store.record.layout.current().group,
      stages: after.readers.map(reader => stage(reader)),
      has_detour: has_detour(before, after, down_nodes(simulation)),
      untried_spares: after.repairer.repair?.outreach.untried_spares else 0,
    }

    // An arrival that the trace doesn't show is waiting for a stalled writer.
    if arriving is some(id) and step.story.first() is some(line) {
      packet = before.network.packets[id]
      is_lost = line.ends_with("(lost)")
      is_repeated = after.network.packets.has(id)
      step.arrival = Arrival { packet, delay: at - left_at[id], is_lost, is_repeated }
      left_at[id] = at

      // The trace tells the truth: a lost packet does nothing, and any other request is answered.
      sent = after.network.sent - before.network.sent
      if is_lost {
        expect sent == 0 and step.actors.is_empty() and not is_repeated
        expect after.nodes == before.nodes and after.store == before.store
      } else if packet is :request(_, _) {
        expect sent == 1
      }
    }

    for id in before.network.sent..after.network.sent { left_at[id] = at }
    steps.push(step)
  }
}

fn stage(reader: Reader) -> Text {
  match reader.phase {
    :opening => "opening"
    :fencing(_) => "fencing"
    :searching(search) => if search.step == :finished { "done" } else { "at {search.entry()}" }
  }
}

// The group that the writer, and then each reader, would send an entry to.
fn groups_in_use(cluster: Cluster) -> List<List<NodeId>?> {
  var groups: List<List<NodeId>?> = [cluster.writer.replication.layout.current().group]
  for reader in cluster.readers {
    groups.push(
      if reader.phase is :searching(search) {
        search.replication.layout.current().group
      } else {
        none
      }
    )
  }

  groups
}

fn has_detour(before: Cluster, after: Cluster, down: Set<NodeId>) -> Bool {
  old_groups = groups_in_use(before)
  for at, in_use in groups_in_use(after) {
    (some(old_group), some(group)) = (old_groups[at], in_use) else continue
    if not group.any(node => down.has(node) and not old_group.has(node)) { continue }
    for node in 0..after.nodes.size {
      if not down.has(node) and not group.has(node) { return true }
    }
  }

  false
}

fn actors(before: Cluster, after: Cluster) -> List<Client> {
  var clients = List<Client>()
  if after.writer != before.writer { clients.push(:writer) }
  for id, reader in after.readers {
    if reader != before.readers[id] { clients.push(:reader(id)) }
  }

  if after.repairer != before.repairer { clients.push(:repairer) }
  for id in before.network.sent..after.network.sent {
    if after.network.packets[id] is :request(client, _) { clients.push_unique(client) }
  }

  clients
}

// When the story tells this line, if it does.
pub fn time_of(steps: [Step], line: Str) -> Duration? {
  steps.first_where(step => step.story.has("{line}"))?.at
}
