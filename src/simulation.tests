// Ways to run a simulation, to look inside it and to add faults, for the tests in runs/ and
// command/.
import ./audit { Audit }

pub fn finished_run(scenario: Scenario) -> Simulation {
  var simulation = Simulation(scenario)
  while simulation.step() {}
  simulation
}

// Runs to the end, and checks the rules after every event.
pub fn audited_run(scenario: Scenario) -> Cluster {
  var simulation = Simulation(scenario)
  var audit = Audit(simulation.cluster, scenario.repair_from)
  while simulation.step() { expect audit.broken_rule(simulation.cluster) is none }
  simulation.cluster
}

pub fn now(simulation: Simulation) -> Duration { simulation.agenda.now }

pub fn time_of_last_progress(simulation: Simulation) -> Duration {
  simulation.patience.last_progress
}

pub fn down_nodes(simulation: Simulation) -> read Set<NodeId> { simulation.down }
pub fn has_everyone_finished(simulation: Simulation) -> Bool { simulation.is_over() }

// When the next event is due, and the packet that arrives then, if it's an arrival.
pub fn next_event(simulation: Simulation) -> (Duration, PacketId?)? {
  var agenda = copy simulation.agenda
  event = try agenda.next()
  (agenda.now, if event is :arrival(id) { some(id) } else { none })
}

// Takes a node down for good.
pub fn kill(edit simulation: Simulation, node: NodeId) { simulation.down.add(node) }

// Takes down for good all but `live` of the nodes outside an entry's group.
pub fn kill_spares(edit simulation: Simulation, edit rng: random.Rng, live: Size, entry: Size = 0) {
  group = simulation.cluster.store.record.layout.range_of(entry).group
  var spares = List
    .filled_by(simulation.scenario.nodes, node => NodeId(node))
    .filter(node => not group.has(node))
  rng.shuffle(edit spares)
  simulation.down.extend(spares[live..])
}
