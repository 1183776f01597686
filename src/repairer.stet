// The rules that the repairer follows. It fetches the record, and repairs the log if that's sealed.
import ./messages { Reply, Request }
import ./metadata { Record }
import ./repair { Repair }

pub type Repairer {
  pub readonly repair: Repair? = none,
  node_count: Size,
  timeouts_before_lost: Size,
  repair_from: Int,
}

// The repair begins at entry `repair_from`, which may be past the end.
pub fn Repairer.new(node_count: Size, timeouts_before_lost: Size, repair_from: Int) -> Repairer {
  Repairer { node_count, timeouts_before_lost, repair_from }
}

pub fn Repairer.is_finished(self) -> Bool { @repair is some(repair) and repair.is_finished() }

// Returns the requests to send. The first timeout starts the repair, and later ones repeat whatever
// is unanswered.
pub fn Repairer.on_timeout(edit self) -> List<Request> {
  claim every request in result {
    request == :store(:fetch) or @repair is some(repair) and repair.may_send(request)
  }

  if edit @repair is some(repair) { repair.on_timeout() } else { [:store(:fetch)] }
}

pub fn Repairer.on_reply(edit self, reply: Reply) -> List<Request> {
  match reply {
    :store(record) => @on_record(record)
    :node(node, answer) => if edit @repair is some(repair) {
      repair.on_reply(node, answer)
    } else {
      []
    }
  }
}

fn Repairer.on_record(edit self, record: Record) -> List<Request> {
  if edit @repair is some(repair) {
    repair.on_record(record)
    return []
  }

  seal = record.seal() else return []
  var repair =
    Repair(record, seal.length, @node_count, @timeouts_before_lost, min(@repair_from, seal.length))
  requests = repair.requests()
  @repair = repair
  requests
}
