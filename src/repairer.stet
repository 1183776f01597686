// The rules that the repairer follows. It fetches the record, and repairs the log if that's sealed.
import ./messages { Reply, Request }
import ./metadata { Record }
import ./repair { Repair }

pub type Repairer { pub readonly repair: Repair? = none }

pub fn Repairer.new() -> Repairer { Repairer {} }

pub fn Repairer.is_finished(self) -> Bool { @repair is some(repair) and repair.is_finished() }

pub fn Repairer.copies_known(self) -> Size {
  if @repair is some(repair) { repair.inventory.receipts.size } else { 0 }
}

// Returns the requests to send. The first timeout starts the repair, and later ones repeat whatever
// is unanswered.
pub fn Repairer.on_timeout(edit self) -> List<Request> {
  if edit @repair is some(repair) { repair.requests() } else { [:store(:fetch)] }
}

pub fn Repairer.on_reply(edit self, reply: Reply) -> List<Request> {
  match reply {
    :store(record) => @on_record(record)
    :node(node, answer) => if edit @repair is some(repair) {
      repair.on_reply(node, answer)
    } else {
      []
    }
  }
}

fn Repairer.on_record(edit self, record: Record) -> List<Request> {
  if @repair is not none { return [] }

  seal = record.seal() else return []
  var repair = Repair(record, seal.length)
  requests = repair.requests()
  @repair = repair
  requests
}
