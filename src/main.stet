// sealog [OPTIONS]
//
// Simulates one race to seal a striped log. Exits with 0 if the log was sealed, 1 if it wasn't, and
// 2 if an option is wrong.
import cli
import ./report
import ./scenario { Scenario, range_of }
import ./simulation { Simulation }

fn main() -> u8 {
  scenario = cli.read<Scenario>("sealog") catch e { return cli.report(with_range(e)) }
  var simulation = Simulation(scenario), has_story = false
  while simulation.step() {
    for line in simulation.take_story() {
      Console.print(line)
      has_story = true
    }
  }

  if has_story { Console.print("") }
  if scenario.map { Console.print(report.copy_map(simulation.cluster)) }
  Console.print(report.summary(simulation.cluster).trim_end())
  if simulation.cluster.store.record.seal() is none { 1 } else { 0 }
}

// cli leaves out an option's range if the value is too large even to read.
fn with_range(take e: cli.Error) -> cli.Error {
  range = range_of(e.name) else return e
  match e.reason {
    :invalid => cli.invalid("sealog", "{e.name} must be {range}")
    :bad_duration => cli.invalid("sealog", "{e.name}{e.reason.behind}, and must be {range}")
    else => e
  }
}
