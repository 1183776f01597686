// How far a sealed log is from having all its copies. This looks straight at the disks, which no
// client can, so it's only for the report.
import ./cluster { Cluster }
import ./layout { EntryId, NodeId, Range }

// An entry is short unless all the nodes that are named for it are up and hold it, and it's also
// unreadable if none is.
pub data RangeSurvey { range: Frozen<Range>, end: EntryId, short: Size = 0, unreadable: Size = 0 }

// The entries before `repair_from` aren't counted.
pub data Survey { repair_from: Int, ranges: List<RangeSurvey> }

pub fn Survey.new(cluster: Cluster, down: Set<NodeId>, repair_from: Int) -> Survey {
  layout = cluster.store.record.layout
  seal = cluster.store.record.seal() else panic("only a sealed log is surveyed")
  var ranges = List<RangeSurvey>()
  for at, range in layout.ranges.list() {
    end = layout.end_of(at, seal.length)
    var survey = RangeSurvey { range, end }
    for entry in max(range.first, repair_from)..end {
      working = layout.stripe(entry)
        .count(node => not down.has(node) and cluster.nodes[node].entries.has(entry))
      if working < layout.quorums.copies { survey.short += 1 }
      if working == 0 { survey.unreadable += 1 }
    }

    ranges.push(survey)
  }

  Survey { repair_from, ranges }
}

pub fn Survey.short(self) -> Int { @ranges.sum(range => range.short) }
