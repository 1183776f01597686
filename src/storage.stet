// The rules that a storage node follows. All of a node's state is on its disk, so it survives a
// crash, and nothing is ever deleted or overwritten.
import ./layout { EntryId }

pub type Request =
  // From the writer. `acknowledged` is how many entries it had acknowledged when it sent this one.
  | append(entry: EntryId, payload: Text, acknowledged: Size)
  // The rest are from readers or the repairer. Each of them fences the node, since a `fence` may
  // have been lost.
  | fence
  | read(entry: EntryId)
  | restore(entry: EntryId, payload: Text)
  | copy(entry: EntryId, payload: Text)  // The repairer's `restore`.

pub spec fn Request.carries(self, entry: EntryId, payload: Text) -> Bool {
  match self {
    :append(sent, text, _) | :restore(sent, text) | :copy(sent, text) =>
      sent == entry and text == payload
    :fence | :read(_) => false
  }
}

pub spec fn Request.source(self) -> Source {
  match self {
    :append(_, _, _) => :writer
    :fence | :read(_) | :restore(_, _) => :reader
    :copy(_, _) => :repairer
  }
}

pub type Reply =
  | appended(entry: EntryId)
  | refused
  | fenced(acknowledged: Size)
  | found(entry: EntryId, payload: Text)
  | absent(entry: EntryId)
  | restored(entry: EntryId)
  | copied(entry: EntryId)

pub type Source = writer | reader | repairer
pub data Stored { payload: Text, source: Source }

pub type Node {
  pub readonly entries: Map<EntryId, Stored> = Map(),
  pub readonly is_fenced: Bool = false,

  // The writer has acknowledged at least this many entries, so a reader needn't search them.
  pub readonly acknowledged: Size = 0,
}
  claim @is_fenced or every _, stored in @entries { stored.source == :writer }

pub fn Node.new() -> Node { Node {} }

pub spec fn Node.has_from_writer(self, entry: EntryId) -> Bool {
  @entries.get(entry) is some(stored) and stored.source == :writer
}

// The node never took this entry from the writer, and it never will.
pub spec fn Node.has_shut_out(self, entry: EntryId) -> Bool {
  @is_fenced and not @has_from_writer(entry)
}

// What a reply says about the node. Once that's true it stays true, so a late reply does no harm.
pub spec fn Node.bears_out(self, reply: Reply) -> Bool {
  match reply {
    :appended(entry) => @has_from_writer(entry)
    :refused => @is_fenced
    :fenced(acknowledged) => @is_fenced and acknowledged <= @acknowledged
    :found(entry, payload) => @entries.get(entry) is some(stored) and stored.payload == payload
    :absent(entry) => @has_shut_out(entry)
    :restored(entry) | :copied(entry) => @entries.has(entry)
  }
}

pub fn Node.handle(edit self, request: Request) -> Reply {
  claim @bears_out(result)
  claim every reply: Reply {
    if (old self).bears_out(reply) { @bears_out(reply) }
  }

  // Whatever anyone else asks, the node refuses the writer from then on.
  claim @is_fenced == (old @is_fenced or request is not :append(_, _, _))
  claim if request is :append(entry, _, _) {
    if old @is_fenced {
      result == :refused and identical(self, old self)
    } else {
      result == :appended(entry)
    }
  }

  // It keeps what it has, stores only what it's sent, and notes who sent it.
  claim every entry, stored in old @entries { @entries.get(entry) == stored }
  claim every entry, stored in @entries {
    (old @entries).get(entry) == stored
      or (request.carries(entry, stored.payload) and stored.source == request.source())
  }

  claim @acknowledged == old @acknowledged
    or request is :append(_, _, count) and @acknowledged == count

  match request {
    :append(entry, payload, acknowledged) => {
      if @is_fenced { return :refused }
      keep(edit @entries, entry, Stored { payload, source: :writer })
      @acknowledged = max(@acknowledged, acknowledged)
      :appended(entry)
    }
    :fence => {
      @is_fenced = true
      :fenced(@acknowledged)
    }
    :read(entry) => {
      @is_fenced = true
      if @entries.get(entry) is some(stored) {
        :found(entry, stored.payload)
      } else {
        :absent(entry)
      }
    }
    :restore(entry, payload) => {
      @is_fenced = true
      keep(edit @entries, entry, Stored { payload, source: :reader })
      :restored(entry)
    }
    :copy(entry, payload) => {
      @is_fenced = true
      keep(edit @entries, entry, Stored { payload, source: :repairer })
      :copied(entry)
    }
  }
}

fn keep(edit entries: Map<EntryId, Stored>, entry: EntryId, take stored: Stored) {
  if not entries.has(entry) { entries[entry] = stored }
}
