// The repairer's job, once it has the sealed record: to ask each node for each entry that it's
// named for, to give it those that it lacks, and to move ranges off the nodes that are lost.
//
// It skips the entries before `repair_from`, with one exception. A range moves whole, so a spare
// has to be given every entry that its place is for, or the log could get a hole.
import ./inventory { Inventory }
import ./layout { EntryId, Layout, NodeId, RangeId, stripe_of }
import ./messages { Request }
import ./metadata { Record }
import ./outreach { Outreach }
import ./plans { Move, Plans }
import ./storage

pub type Repair {
  // The latest version that the repairer knows the store has taken.
  pub readonly record: Record,
  pub readonly length: Size,
  pub readonly inventory: Inventory = Inventory(),

  // A move that the store hasn't confirmed. It may have been saved, so it's never taken back.
  pub readonly pending: Move? = none,

  repair_from: EntryId,
  node_count: Size,
  plans: Plans,
  pub readonly outreach: Outreach,
}
  claim if @pending is some(move) { @inventory.allows_move(@record.layout, move.layout, @length) }

pub fn Repair.new(
  take record: Record,
  length: Size,
  node_count: Size,
  timeouts_before_lost: Size,
  repair_from: EntryId = 0,
) -> Repair {
  claim result.record == old record and result.length == length and result.pending is none
  claim result.inventory.receipts.is_empty() and result.inventory.payloads.is_empty()

  var outreach = Outreach(timeouts_before_lost)
  for entry in repair_from..length {
    for node in record.layout.stripe(entry) { outreach.errands.add(node, entry) }
  }

  plans = Plans(record.layout, length, node_count, repair_from)
  Repair { record, length, repair_from, node_count, plans, outreach }
}

pub fn Repair.is_finished(self) -> Bool {
  @outreach.errands.is_empty() and @plans.outdated.is_empty() and @pending is none
}

// It copies only what it has read, and proposes only its pending move.
pub spec fn Repair.may_send(self, request: Request) -> Bool {
  match request {
    :node(_, :fence | :read(_)) => true
    :node(_, :copy(entry, payload)) => @inventory.payloads.get(entry) == payload
    :store(:replace(record)) => @pending is some(move)
      and record.version == @record.version + 1
      and record.state == @record.state
      and record.layout == move.layout
    else => false
  }
}

// Moves are only planned and proposed here, so a burst of answers costs one new plan for a range.
pub fn Repair.on_timeout(edit self) -> List<Request> {
  // Silence is never taken for a copy.
  claim identical(@inventory, old @inventory) and @record == old @record and @length == old @length
  claim every request in result { @may_send(request) }

  for node in @outreach.on_timeout() { @plans.on_lost(node) }
  for range_id in @plans.outdated.keys() { @plan_again(range_id) }
  if @pending is none {
    @pending = @plans.next_move(@record.layout, @length, @inventory, @outreach.contacts.lost)
    if @pending?.range_id is some(range_id) { @plan_again(range_id) }
  }

  @look_for_spares()
  @requests()
}

// Spares are only asked ahead of need while a plan has passed over one that's lost.
fn Repair.look_for_spares(edit self) {
  claim identical(self, Repair { ..old self, outreach: @outreach })

  if @plans.has_lost_spare() {
    @outreach.widen_lookout(@record.layout.quorums.group_size, @node_count)
  } else {
    @outreach.end_lookout(node => @plans.needs(node))
  }
}

// Asks whatever is unanswered. A node that isn't answering may be dead for good, so it's only sent
// a fence.
pub fn Repair.requests(edit self) -> List<Request> {
  claim identical(self, Repair { ..old self, outreach: @outreach })
  claim every request in result { @may_send(request) }

  @outreach.errands.put_all_back()
  var requests = List<Request>()
  for node in @outreach.errands.nodes() {
    if @outreach.contacts.answering.has(node) {
      requests.append(@fill_window(node))
    } else {
      requests.push(:node(node, :fence))
    }
  }

  for node in @outreach.take_turns() { requests.push(:node(node, :fence)) }
  if @pending is some(move) {
    requests.push(:store(:replace(@record.next(@record.state, move.layout))))
  }

  requests
}

// Nobody else changes a sealed record, so a later version is the one with the pending move.
pub fn Repair.on_record(edit self, record: Record) {
  if record.version > @record.version and @pending is not none {
    @record = record
    @pending = none
  }
}

pub fn Repair.on_reply(edit self, node: NodeId, reply: storage.Reply) -> List<Request> {
  claim @inventory.follows(old @inventory, node, reply)
  claim @record == old @record and @length == old @length
  claim every request in result { request is :node(_, _) and @may_send(request) }

  is_first_read = reply is :found(entry, _) and not @inventory.payloads.has(entry)
  @inventory.on_reply(node, reply)
  if @outreach.on_answer(node) { @plans.on_return(node) }

  (:found(entry, _) | :absent(entry) | :copied(entry)) = reply else return @fill_window(node)

  if reply is not :absent(_) { @plans.on_copy(entry) }
  @outreach.errands.put_back(node, entry)
  var requests = @fill_window(node)
  if is_first_read { requests.append(@hand_out(entry)) }
  requests
}

// The work goes by a pending move as if it were saved, since the record may no longer name the
// nodes that it replaces.
fn Repair.layout(self) -> read Layout {
  if @pending is some(move) { move.layout } else { @record.layout }
}

fn Repair.plan_again(edit self, range_id: RangeId) {
  claim identical(self, Repair { ..old self, plans: @plans, outreach: @outreach })

  revision = @plans.revise(@layout(), range_id, @length, @outreach.contacts.lost)
  @outreach.follow(revision)
  if not revision.newcomers.is_empty() { @queue_entries(range_id, revision.newcomers) }
}

// A node that's new to its place has to be given that place's entries. Those that the repair is for
// go first, and then it wraps round to the ones that were skipped.
fn Repair.queue_entries(edit self, range_id: RangeId, newcomers: Set<NodeId>) {
  claim identical(self, Repair { ..old self, outreach: @outreach })

  group = @plans.by_range[range_id].group else panic("only a move has newcomers")
  copies = @record.layout.quorums.copies
  (first, end) = (@layout().ranges.at(range_id).first, @layout().end_of(range_id, @length))
  skipped = max(@repair_from - first, 0)
  for turn in 0..end - first {
    entry = first + (skipped + turn) % (end - first)
    var takers = stripe_of(group, copies, entry)
    takers.retain(node => newcomers.has(node))
    for node in @whom_to_ask(entry, takers) { @outreach.errands.add(node, entry) }
  }
}

// The nodes to ask so that `takers` get an entry. They may be those that it has to be read from.
fn Repair.whom_to_ask(self, entry: EntryId, take takers: List<NodeId>) -> List<NodeId> {
  if entry >= @repair_from or takers.is_empty() { return takers }

  // An earlier entry only goes to a spare. It was skipped, so it may not have been read.
  named = @layout().stripe(entry)
  spares = takers.filter(node => not named.has(node))
  if spares.is_empty() or @inventory.payloads.has(entry) { spares } else { named }
}

// The nodes that an entry's plan would put it on, if its range is to move.
fn Repair.planned_stripe(self, entry: EntryId) -> List<NodeId> {
  layout = @layout()
  group = @plans.by_range[layout.range_id_of(entry)].group else return []
  stripe_of(group, layout.quorums.copies, entry)
}

// Those of them that aren't among the nodes that are `named` for it already.
fn Repair.spares_for(self, entry: EntryId, named: [NodeId]) -> List<NodeId> {
  @planned_stripe(entry).filter(node => not named.has(node))
}

// Gives an entry that has just been read to the nodes that were waiting for it.
fn Repair.hand_out(edit self, entry: EntryId) -> List<Request> {
  claim identical(self, Repair { ..old self, outreach: @outreach })
  claim every request in result { request is :node(_, _) and @may_send(request) }

  named = @layout().stripe(entry)
  waiting = named.filter(node => entry >= @repair_from and @inventory.has_denied(node, entry))
    + @spares_for(entry, named)
  var requests = List<Request>()
  for node in waiting {
    @outreach.errands.add(node, entry)
    if @outreach.contacts.answering.has(node) { requests.append(@fill_window(node)) }
  }

  requests
}

fn Repair.fill_window(edit self, node: NodeId) -> List<Request> {
  claim identical(self, Repair { ..old self, outreach: @outreach })
  claim every request in result { request is :node(_, _) and @may_send(request) }

  var requests = List<Request>()
  while @outreach.errands.next(node) is some(entry) {
    if @request_for(node, entry) is some(request) {
      requests.push(:node(node, request))
    } else {
      @outreach.errands.finish(node, entry)
    }
  }

  requests
}

// What there is to ask a node about an entry, if anything. A spare is never read from.
fn Repair.request_for(self, node: NodeId, entry: EntryId) -> storage.Request? {
  claim if result is some(request) { @may_send(:node(node, request)) }

  if @inventory.has_copy(node, entry) { return none }
  if @layout().stripe(entry).has(node) {
    if entry < @repair_from and not @is_sought(entry) { return none }
    if not @inventory.has_denied(node, entry) { return :read(entry) }
  } else if not @planned_stripe(entry).has(node) {
    return none
  }

  :copy(entry, try @inventory.payloads.get(entry))
}

// A spare needs the entry, and it hasn't been read yet.
fn Repair.is_sought(self, entry: EntryId) -> Bool {
  not @inventory.payloads.has(entry) and not @spares_for(entry, @layout().stripe(entry)).is_empty()
}
