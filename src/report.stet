// What the command prints when a run is over.
import ./cluster { Cluster }
import ./layout { EntryId, NodeId }
import ./metadata { Record }
import ./network { Client }
import ./storage { Node }
import ./survey { Survey }

pub fn summary(cluster: Cluster, crashed: Set<Client>) -> Text {
  record = cluster.store.record
  writer = cluster.writer
  var text = placement(record)
  text.add("\nWriter: {writer.entries.size} written, {writer.acknowledged()} acknowledged\n")
  for reader in cluster.readers {
    view = if reader.seal is some(seal) { last_entry(seal.length) } else { "saw no seal" }
    text.add("Reader {reader.id}: {view}\n")
  }

  text + match record.seal() {
    some(seal) => "Final length: {seal.length}, sealed by reader {seal.reader}\n"
    none => "Not sealed: {why_unsealed(cluster, crashed)}\n"
  }
}

// The counts at the repair's start and end, and lines for the ranges that moved or are still short.
pub fn repair(before: Survey, after: Survey) -> Text {
  title = if after.repair_from == 0 { "Repair" } else { "Repair from entry {after.repair_from}" }
  var text = "{title}: {before.short()} short before, {after.short()} short after\n"
  for at, survey in after.ranges {
    name = entry_range(survey.range.first, survey.end)
    old_group = before.ranges[at].range.group
    if survey.range.group != old_group { text.add("  {name}: moved from {node_list(old_group)}\n") }

    if survey.short > 0 {
      text.add("  {name}: {survey.short} short, {survey.unreadable} unreadable\n")
    }
  }

  text
}

fn why_unsealed(cluster: Cluster, crashed: Set<Client>) -> Text {
  if cluster.store.record.state == :open {
    "the run ended before any reader marked the record as recovering"
  } else if cluster.readers.any(reader => reader.proposal() is not none) {
    "a reader found the end, but the run ended before a seal reached the store"
  } else if highest_being_restored(cluster, crashed) is some(entry) {
    "a reader found entry {entry}, but too few nodes confirmed a copy of it"
  } else {
    "the readers heard too little to tell where the log ends"
  }
}

fn highest_being_restored(cluster: Cluster, crashed: Set<Client>) -> EntryId? {
  entries = cluster.readers.filter_map(reader => {
    if crashed.has(:reader(reader.id)) { return none }
    :searching(search) = reader.phase else return none
    if search.step is :restoring(_) { some(search.entry()) } else { none }
  })

  entries.max()
}

fn last_entry(length: Size) -> Text {
  if length == 0 { "the log is empty" } else { "the last entry is {length - 1}" }
}

// One line for each range of entries, with the group that holds it.
fn placement(record: Record) -> Text {
  ranges = record.layout.ranges.list()
  names = List.filled_by(ranges.size, at => {
    entry_range(ranges[at].first, ranges.get(at + 1)?.first else record.seal()?.length)
  })

  width = names.map(name => name.size).max() else panic("a layout has a range")
  var text = "Placement, from version {record.version} of the record:\n"
  for at, range in ranges {
    text.add("  {names[at].pad_end(width)}  {node_list(range.group)}\n")
  }

  text
}

pub fn entry_range(first: EntryId, end: EntryId?) -> Text {
  some(past) = end else return "entries from {first}"
  match past - first {
    0 => "no entries"
    1 => "entry {first}"
    else => "entries {first}-{past - 1}"
  }
}

pub fn node_list(nodes: [NodeId]) -> Text {
  numbers = nodes.map(node => "{node}").join(" ")
  if nodes.size == 1 { "node {numbers}" } else { "nodes {numbers}" }
}

// A row for each entry that was written, and a column for each node.
pub fn copy_map(cluster: Cluster, is_repaired: Bool) -> Text {
  width = "{cluster.nodes.size - 1}".size + 1
  repairer = if is_repaired { ", c copied by the repairer" } else { "" }
  var text = "Copies on each node (w from the writer, r restored by a reader{repairer}):\n  entry "
  for node in 0..cluster.nodes.size { text.add("{node}".pad_start(width)) }
  for entry in 0..cluster.writer.entries.size {
    text.add("\n" + "{entry} ".pad_start(8))
    for node in cluster.nodes { text.add(mark(node, entry).pad_start(width)) }
    if cluster.store.record.seal() is some(seal) and entry >= seal.length {
      text.add("  past the end")
    } else if entry >= cluster.writer.acknowledged() {
      text.add("  not acknowledged")
    }
  }

  text + "\n"
}

fn mark(node: Node, entry: EntryId) -> Str {
  stored = node.entries.get(entry) else return "."
  match stored.source {
    :writer => "w"
    :reader => "r"
    :repairer => "c"
  }
}
