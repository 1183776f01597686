// What a run simulates. The fields are the command's options, and their comments are its help.
import cli
import ./layout { Quorums }

// These are Ints, since a number that's too big for a narrower type is told that type's range.
pub type AckCount = Int where it >= 1
pub type NodeCount = Int where 1 <= it <= 1_000_000
pub type GroupSize = Int where 1 <= it <= 10_000
pub type CopyCount = Int where 1 <= it <= 100
pub type EntryCount = Int where 0 <= it <= 1_000_000
pub type ReaderCount = Int where 1 <= it <= 1000
pub type CrashCount = Int where it >= 0
pub type FailureCount = Int where 0 <= it <= 1_000_000
pub type EntryNumber = Int where it >= 0
pub type Percent = Int where 0 <= it <= 100
pub type Span = Duration where it > 0s, "must be more than 0s"
pub type TimeLimit = Duration where 0s < it <= 24h

pub type WriterFate = crash | stall

// Simulates a writer that stripes a log over storage nodes, and readers that race to seal it.
pub data Scenario {
  seed: u64 = 1,                   // the same seed and options give the same run
  nodes: NodeCount = 8,            // storage nodes in all
  group: GroupSize = 4,            // nodes that a range of entries is striped over
  copies: CopyCount = 3,           // nodes that each entry is sent to
  acks: AckCount = 2,              // copies that it takes to acknowledge an entry
  entries: EntryCount = 60,        // entries that the writer sends before it stops
  readers: ReaderCount = 3,        // readers that recover at once
  writer: WriterFate = :crash,     // how it stops. After a stall, it writes on until it's fenced
  reader_crashes: CrashCount = 0,  // readers that crash, unless they finish first
  failures: FailureCount = 2,      // times that a running node of the current group goes down
  outage: Span = 1s,               // how long a node stays down
  loss: Percent = 5,               // percent of packets that are lost
  patience: TimeLimit = 1m,        // simulated time without progress that ends the run
  repair: Bool = false,            // after the seal, restore copies and replace lost nodes
  repair_from: EntryNumber = 0,    // the entry that the repair and its report start at
  lost_after: TimeLimit = 2s,      // how long the repairer asks a silent node before it's lost
  trace: Bool = false,             // print each packet as it arrives or is lost
  map: Bool = false,               // print which nodes hold each entry
}
  where acks <= copies, "--acks can't be more than --copies",
    copies <= group, "--copies can't be more than --group",
    group <= nodes, "--group can't be more than --nodes",
    reader_crashes < readers, "--reader-crashes must be less than --readers",
    entries * copies <= 10_000_000, "--entries times --copies must be at most 10000000",
    not map or entries * nodes <= 10_000_000,
    "with --map, --entries times --nodes must be at most 10000000"

pub Scenario is cli.Cli { writer as "--writer" }

// The limits of each option that has a cap, in the words of --help.
pub table limits_of(option: Str) -> Literal? {
  "--nodes"                      => "1 to 1000000"
  "--group"                      => "1 to 10000"
  "--copies"                     => "1 to 100"
  "--entries" or "--failures"    => "0 to 1000000"
  "--readers"                    => "1 to 1000"
  "--patience" or "--lost-after" => "more than 0s and at most 24h"
  else                           => none
}

pub fn Scenario.quorums(self) -> Quorums {
  Quorums { group_size: @group, copies: @copies, acks: @acks }
}
