// Reads the command's output back as a user would, and checks it against the cluster that it's
// about. This calls nothing in report.stet or narration.stet.
import ../cluster { Cluster }
import ../layout { EntryId }

data PrintedRange { name: Text, entries: List<Int>, is_open_ended: Bool, group: List<Int> }

// `marks` has the character below each node's number.
data Row { marks: List<u8>, note: Text }

pub type Printout {
  story: List<Text>,
  legend: Text,
  rows: List<Row>,
  heading: Text,
  ranges: List<PrintedRange>,
  totals: List<Text>,
  pub repair: List<Text>,
}

pub fn Printout.new(stdout: Str) -> Printout {
  // An empty line parts two blocks. There's no story if the run ended before anything of note.
  var blocks: List<List<Text>> = [[]]
  for line in stdout.lines() {
    if line.is_empty() { blocks.push([]) } else { blocks[blocks.size - 1].push("{line}") }
  }

  expect blocks.all(block => not block.is_empty())
  if stdout.starts_with("Copies ") { blocks.insert(0, []) }
  [story, map, placement, totals] = blocks else panic("three blocks follow the story, with --map")
  repair_starts = totals.find_where(line => line.starts_with("Repair")) else totals.size
  Printout {
    story: story.map(line => "{line.cut_text(" ms  ").1 else panic("a line has a time")}"),
    legend: map[0],
    rows: read_rows(map[1], map[2..]),
    heading: placement[0],
    ranges: placement[1..].map(line => read_range(line)),
    totals: totals[..repair_starts],
    repair: totals[repair_starts..],
  }
}

fn number(word: Str) -> Int { word.to_int() else panic("{word} isn't a number") }
fn numbers(first: Int, end: Int) -> List<Int> { List.filled_by(end - first, at => first + at) }

fn read_range(line: Str) -> PrintedRange {
  (range, some(nodes)) = line.cut_text("  node") else panic("a range has a group")
  group = nodes.trim_prefix("s").words().map(word => number(word))
  expect nodes.starts_with("s") == (group.size > 1)
  entries: List<Int> = match range.words().list() {
    ["no", "entries"] => []
    ["entry", only] | ["entries", "from", only] => [number(only)]
    ["entries", span] => {
      (first, some(last)) = span.cut('-') else panic("a span has two ends")
      expect number(first) < number(last)
      numbers(number(first), number(last) + 1)
    }
    else => panic("{range} isn't a range")
  }

  PrintedRange { name: range.trim(), entries, is_open_ended: range.contains("from"), group }
}

// Goes by position, so a mark that's out of line with its node's number is misread.
fn read_rows(header: Str, lines: [Text]) -> List<Row> {
  nodes = header.trim().trim_prefix("entry").words().map(word => number(word))
  expect nodes == numbers(0, nodes.size)
  columns = numbers(0, header.size).filter(at => {
    header[at].is_digit() and (header.get(at + 1) else ' ') == ' '
  })

  List.filled_by(lines.size, entry => {
    line = lines[entry]
    expect line.words().first() == "{entry}"
    Row { marks: columns.map(at => line[at]), note: line[header.size..].trim() }
  })
}

pub fn Printout.expect_true_of(self, cluster: Cluster) {
  @expect_true_placement(cluster)
  @expect_true_map(cluster)
  @expect_true_totals(cluster)
  @expect_true_story(cluster)
  expect @repair.is_empty()
}

fn sealed_length(cluster: Cluster) -> EntryId? {
  if cluster.store.record.state is :sealed(seal) { seal.length } else { none }
}

fn Printout.expect_true_placement(self, cluster: Cluster) {
  record = cluster.store.record
  saved = record.layout.ranges.list()
  expect @heading == "Placement, from version {record.version} of the record:"
  expect @ranges.size == saved.size
  for at, range in @ranges {
    first = saved[at].first
    end = if at + 1 < saved.size { some(saved[at + 1].first) } else { sealed_length(cluster) }
    expect range.group == saved[at].group.map(node => Int(node))
    expect range.is_open_ended == (end is none)
    expect range.entries == numbers(first, end else (first + 1))
  }
}

fn Printout.expect_true_map(self, cluster: Cluster) {
  expect @rows.size == cluster.writer.entries.size
  for entry, row in @rows {
    expect row.marks == cluster.nodes.map(node => match node.entries.get(entry)?.source {
      none => u8('.')
      some(:writer) => u8('w')
      some(:reader) => u8('r')
      some(:repairer) => u8('c')
    })

    is_in_log = entry < (sealed_length(cluster) else @rows.size)
    is_acknowledged = entry < cluster.writer.replication.end
    expect row.note == match (is_in_log, is_acknowledged) {
      (true, true) => ""
      (true, false) => "not acknowledged"
      (false, _) => "past the end"
    }
  }
}

fn Printout.expect_true_totals(self, cluster: Cluster) {
  writer = cluster.writer
  expect @totals.size == cluster.readers.size + 2
  expect @totals[0]
    == "Writer: {writer.entries.size} written, {writer.replication.end} acknowledged"
  for id, reader in cluster.readers {
    expect @totals[1 + id] == match reader.seal?.length {
      none => "Reader {id}: saw no seal"
      some(0) => "Reader {id}: the log is empty"
      some(length) => "Reader {id}: the last entry is {length - 1}"
    }
  }

  verdict = @totals[@totals.size - 1]
  if cluster.store.record.state is :sealed(seal) {
    expect verdict == "Final length: {seal.length}, sealed by reader {seal.reader}"
  } else {
    expect verdict == "Not sealed: {@true_reason(cluster)}"
  }
}

// The reason for an unsealed log has to agree with how far the story got, and with what the readers
// that are left were doing.
fn Printout.true_reason(self, cluster: Cluster) -> Text {
  if not @story.any(line => line.ends_with(": recovering")) {
    return "the run ended before any reader marked the record as recovering"
  }

  if @story.any(line => line.contains(" proposes length ")) {
    return "a reader found the end, but the run ended before a seal reached the store"
  }

  var found = List<EntryId>()
  for reader in cluster.readers {
    if @story.has("reader {reader.id} crashes") { continue }
    if reader.phase is :searching(search) and search.step is :restoring(_) {
      found.push(search.replication.end)
    }
  }

  entry = found.max() else return "the readers heard too little to tell where the log ends"
  expect cluster.nodes.any(node => node.entries.has(entry))
  "a reader found entry {entry}, but too few nodes confirmed a copy of it"
}

// The story tells of each version once and in order, and of each reader that learned the seal.
fn Printout.expect_true_story(self, cluster: Cluster) {
  record = cluster.store.record
  saves = @story.filter(line => line.contains(" saves "))
  expect saves.size == record.version
  for at, line in saves { expect line.contains(" saves version {at + 1}: ") }
  if record.state is :sealed(seal) {
    expect saves.last()
      == "reader {seal.reader} saves version {record.version}: sealed at length {seal.length}"
  }

  accepted = cluster.readers.filter_map(reader => {
    reader.seal.map(seal => "reader {reader.id} accepts length {seal.length}")
  })

  expect @story.filter(line => line.contains(" accepts ")).sorted() == accepted.sorted()
}

fn stripe(group: [Int], copies: Size, entry: Int) -> List<Int> {
  numbers(entry, entry + copies).map(place => group[place % group.size])
}

// Goes by the output alone: whoever looks for an entry where the placement says finds it in the
// map.
pub fn Printout.expect_no_holes(self, copies: Size, acks: Size) {
  var next = 0
  for range in @ranges.filter(range => not range.is_open_ended) {
    for entry in range.entries {
      expect entry == next
      next += 1
      expect Set.of(stripe(range.group, copies, entry))
          .count(node => @rows[entry].marks[node] != '.')
        >= acks
    }
  }
}

// The rest checks a repair by README.md's rules, against what the same run prints without one.

// By the story, the node is down at the end.
fn Printout.is_down(self, node: Int) -> Bool {
  @story.last_where(line => line.starts_with("node {node} ")) == "node {node} goes down"
}

// For each of a range's entries, how many of the nodes that are named for it are up and hold it.
fn Printout.working_copies(self, range: PrintedRange, copies: Size) -> List<Int> {
  range.entries.map(entry => {
    stripe(range.group, copies, entry)
      .count(node => not @is_down(node) and @rows[entry].marks[node] != '.')
  })
}

// The same range, with just its entries from `repair_from` on.
fn PrintedRange.tail(self, repair_from: Int) -> PrintedRange {
  PrintedRange { ..self, entries: @entries.filter(entry => entry >= repair_from) }
}

pub fn Printout.count_short(self, copies: Size, repair_from: Int) -> Int {
  @ranges
    .flat_map(range => @working_copies(range.tail(repair_from), copies))
    .count(working => working < copies)
}

pub fn Printout.expect_true_repair(
  self,
  plain: Printout,
  cluster: Cluster,
  copies: Size,
  repair_from: Int,
) {
  @expect_true_placement(cluster)
  @expect_true_map(cluster)
  expect @legend == plain.legend.replace("):", ", c copied by the repairer):")
  expect @totals == plain.totals
  expect @story[..plain.story.size] == plain.story
  expect @story[plain.story.size..].all(line => line.ends_with(" comes back"))
  expect @ranges.map(range => range.entries) == plain.ranges.map(range => range.entries)
  for entry, row in @rows {
    for node, mark in row.marks {
      was = plain.rows[entry].marks[node]
      expect mark == was or (was == '.' and mark == 'c' and row.note != "past the end")
    }
  }

  title = if repair_from == 0 { "Repair" } else { "Repair from entry {repair_from}" }
  (short_before, short_after) =
    (plain.count_short(copies, repair_from), @count_short(copies, repair_from))
  var lines: List<Text> = ["{title}: {short_before} short before, {short_after} short after"]
  for at, range in @ranges {
    old_group = plain.ranges[at].group
    if range.group != old_group {
      expect not range.tail(repair_from).entries.is_empty()
      nodes = old_group.map(node => "{node}").join(" ")
      lines.push(
        "  {range.name}: moved from {if old_group.size == 1 { "node" } else { "nodes" }} {nodes}"
      )
    }

    working = @working_copies(range.tail(repair_from), copies)
    short = working.count(count => count < copies)
    unreadable = working.count(count => count == 0)
    if short > 0 {
      lines.push("  {range.name}: {short} short, {unreadable} unreadable")
    }
  }

  expect @repair == lines
}

// Where a range ends up, if the nodes that are down stay down and no others are ever lost.
fn Printout.group_after_repair(
  self,
  range: PrintedRange,
  copies: Size,
  node_count: Size,
  repair_from: Int,
) -> List<Int> {
  leaving = @dead_nodes(range.tail(repair_from), copies)
  var spares =
    numbers(0, node_count).filter(node => not range.group.has(node) and not @is_down(node))
  group = range.group.map(node => {
    if leaving.has(node) and not spares.is_empty() { spares.remove(0) } else { node }
  })

  for index, working in @working_copies(range, copies) {
    entry = range.entries[index]
    is_needed =
      entry >= repair_from or stripe(group, copies, entry) != stripe(range.group, copies, entry)
    if is_needed and working == 0 { return range.group }
  }

  group
}

// The nodes that are down, of those that are named for any of a range's entries.
fn Printout.dead_nodes(self, range: PrintedRange, copies: Size) -> List<Int> {
  range.entries.flat_map(entry => stripe(range.group, copies, entry)).filter(node => @is_down(node))
}

fn Printout.version(self) -> Int {
  number(@heading.words().get(3) else panic("it has a version"))
}

// If the nodes that are down stay down and no others are lost, a repair can end in only one way.
pub fn Printout.expect_best_repair(
  self,
  plain: Printout,
  copies: Size,
  node_count: Size,
  repair_from: Int,
) {
  var moves = 0
  for at, range in @ranges {
    before = plain.ranges[at]
    expect range.group == plain.group_after_repair(before, copies, node_count, repair_from)
    if range.group != before.group { moves += 1 }

    had = plain.working_copies(before, copies)
    for index, working in @working_copies(range, copies) {
      entry = range.entries[index]
      named = stripe(range.group, copies, entry)
      if entry >= repair_from {
        expect working == if had[index] > 0 { named.count(node => not @is_down(node)) } else { 0 }
      } else {
        expect working == had[index] + named.count(node => not before.group.has(node))
      }
    }
  }

  expect @version() == plain.version() + moves
}

// With such nodes, an entry before `repair_from` is only read or copied if it's on one that has to
// leave its range, and then only a spare is given it. This goes by the repair's `trace`.
pub fn Printout.expect_skipped(self, trace: Str, copies: Size, repair_from: Int) {
  for line in trace.lines() {
    [_, "ms", "repairer", "->", "node", to, verb, word, ..] = line.words().list() else continue
    if verb == "fence" or number(word) >= repair_from { continue }

    entry = number(word)
    range = @ranges.first_where(range => range.entries.has(entry)) else panic("it's in the log")
    leaving = @dead_nodes(range.tail(repair_from), copies)
    expect stripe(range.group, copies, entry).any(node => leaving.has(node))
    expect range.group.has(number(to.trim_suffix(":"))) == (verb == "read")
  }
}
