// The log's versioned record, and the store that keeps it.
import ./layout { Layout, Quorums }

pub type ReaderId = Size

// The log holds the entries before `length`.
pub data Seal { length: Size, reader: ReaderId }

pub type State =
  | open        // The writer may swap nodes.
  | recovering  // A reader is looking for the end, so the writer may no longer change the layout.
  | sealed(Seal)

pub data Record { version: Size, state: State, layout: Layout }

pub fn Record.new(quorums: Quorums) -> Record {
  Record { version: 0, state: :open, layout: Layout(quorums) }
}

pub fn Record.seal(self) -> Seal? {
  if @state is :sealed(seal) { seal } else { none }
}

// Proposes the version that follows this one.
pub fn Record.next(self, state: State, layout: Layout) -> Record {
  Record { version: @version + 1, state, layout }
}

pub type Request = fetch | replace(Record)

pub type Store { pub readonly record: Record }

pub fn Store.new(quorums: Quorums) -> Store { Store { record: Record(quorums) } }

// A compare-and-set: a proposal is only taken if it follows the current version. The reply is
// always the current record, so a client that lost a reply can just ask again.
pub fn Store.handle(edit self, request: Request) -> Record {
  claim result == @record
  claim @record
    == if request is :replace(proposal) and proposal.version == old @record.version + 1 {
      proposal
    } else {
      old @record
    }

  if request is :replace(proposal) and proposal.version == @record.version + 1 {
    @record = proposal
  }

  @record
}
