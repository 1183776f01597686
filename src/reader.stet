// The rules that a reader follows once the writer seems dead. It marks the record as recovering,
// fences the nodes, searches for the end, and proposes a seal. Readers can find different ends,
// since an unacknowledged entry may or may not turn up, so each takes the one that the store took.
import ./fencing { Fencing }
import ./layout { NodeId }
import ./messages { Reply, Request }
import ./metadata { ReaderId, Record, Seal }
import ./search { Search }
import ./storage

pub type Phase = opening | fencing(Fencing) | searching(Search)

pub type Reader {
  pub readonly id: ReaderId,
  pub readonly phase: Phase = :opening,

  // The seal that the store took, which may be another reader's.
  pub readonly seal: Seal? = none,
  node_count: Size,
}

pub fn Reader.new(id: ReaderId, node_count: Size) -> Reader { Reader { id, node_count } }

// The sealed record that this reader asks for, once its search has finished.
pub fn Reader.proposal(self) -> Record? {
  :searching(search) = @phase else return none
  if search.step != :finished { return none }
  seal = Seal { length: search.entry(), reader: @id }
  search.record.next(:sealed(seal), search.replication.layout)
}

// `proposal`, for claims.
pub spec fn Reader.proposes(self, record: Record) -> Bool {
  @phase is :searching(search)
    and search.step == :finished
    and record.version == search.record.version + 1
    and record.state == :sealed(Seal { length: search.entry(), reader: @id })
    and record.layout == search.replication.layout
}

pub spec fn Reader.may_send(self, request: Request) -> Bool {
  match request {
    :node(_, :fence) | :store(:fetch) => true
    :node(_, _) => @phase is :searching(search) and search.may_send(request)
    :store(:replace(record)) => @proposes(record)
  }
}

// Returns the requests to send. The first timeout starts the recovery, and later ones repeat
// whatever is unanswered.
pub fn Reader.on_timeout(edit self) -> List<Request> {
  // A timeout never decides where the log ends.
  claim every record: Record { @proposes(record) == (old self).proposes(record) }
  claim @seal == old @seal
  claim every request in result { @may_send(request) }

  if @seal is not none { return [] }
  if edit @phase is :searching(search) { search.on_timeout() }
  var requests = @requests()

  // Another reader may have sealed the log, with the help of nodes that this one can't reach.
  if @proposal() is none { requests.push(:store(:fetch)) }
  requests
}

pub fn Reader.on_reply(edit self, reply: Reply) -> List<Request> {
  if @seal is not none { return [] }

  match reply {
    :store(record) => @on_record(record)
    :node(node, answer) => if @on_answer(node, answer) { @requests() } else { [] }
  }
}

fn Reader.on_record(edit self, record: Record) -> List<Request> {
  match record.state {
    :sealed(seal) => @seal = seal
    :open => if @phase is :opening {
      return [:store(:replace(record.next(:recovering, record.layout)))]
    }

    // It doesn't matter which reader marked it. They all search, and race to seal this version.
    :recovering => if @phase is :opening {
      @phase = :fencing(Fencing(record))
      return @requests()
    }
  }

  []
}

// Returns true if the reader has moved on to another step.
fn Reader.on_answer(edit self, node: NodeId, answer: storage.Reply) -> Bool {
  match edit @phase {
    :opening => false
    :fencing(fencing) => {
      :fenced(acknowledged) = answer else return false
      fencing.on_fenced(node, acknowledged)
      if not fencing.is_complete() { return false }
      @phase = :searching(Search(fencing.record, fencing.start, @node_count))
      true
    }
    :searching(search) => search.on_reply(node, answer)
  }
}

fn Reader.requests(self) -> List<Request> {
  claim every request in result { @may_send(request) }

  if @proposal() is some(proposal) { return [:store(:replace(proposal))] }

  match @phase {
    :opening => []
    :fencing(fencing) => fencing.requests()
    :searching(search) => search.requests()
  }
}
