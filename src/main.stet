// sealog [OPTIONS]
//
// Simulates one race to seal a striped log. Exits with 0 if the log was sealed, 1 if it wasn't, 2
// if an option is wrong, and 3 if a repair left an entry short.
import cli
import ./report
import ./scenario { Scenario, limits_of }
import ./simulation { Simulation }

fn main() -> u8 {
  scenario = cli.read<Scenario>("sealog") catch e { return cli.report(with_limits(e)) }
  var simulation = Simulation(scenario), has_story = false
  while simulation.step() {
    for line in simulation.take_story() {
      Console.print(line)
      has_story = true
    }
  }

  if has_story { Console.print("") }
  print_outcome(simulation, scenario.map)
}

// Returns the exit code.
fn print_outcome(simulation: Simulation, has_map: Bool) -> u8 {
  cluster = simulation.cluster
  if has_map {
    Console.print(report.copy_map(cluster, simulation.stage is :repairing(_)))
  }

  Console.print(report.summary(cluster, simulation.crashed).trim_end())
  if cluster.store.record.seal() is none { return 1 }

  :repairing(before) = simulation.stage else return 0
  after = simulation.survey()
  Console.print(report.repair(before, after).trim_end())
  if after.short() > 0 { 3 } else { 0 }
}

// cli leaves out an option's limits if the value is too large even to read.
fn with_limits(take e: cli.Error) -> cli.Error {
  limits = limits_of(e.name) else return e
  match e.reason {
    :invalid => cli.invalid("sealog", "{e.name} must be {limits}")
    :bad_duration => cli.invalid("sealog", "{e.name}{e.reason.behind}, and must be {limits}")
    else => e
  }
}
