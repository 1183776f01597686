// Which nodes the repairer is asking, and how often. Each answer and each timeout comes here, so
// the contacts, the lookout and the errands always agree about a node.
import ./contacts { Contacts }
import ./errands { Errands }
import ./layout { NodeId }
import ./lookout { Lookout }
import ./plans { Revision }
import ./timeouts { timeouts_in }

// Up to `few_lost` lost nodes are all asked at every timeout. If there are more, one that has been
// lost for a whole rest period is only asked once in each such period, until it answers.
const few_lost = 64
const rest_period = timeouts_in(1s)

pub type Outreach {
  pub readonly contacts: Contacts,
  lookout: Lookout = Lookout(),

  // If there's something to ask a node about an entry, the repair puts that entry among the node's
  // errands. A node that isn't answering is listed for as long as a plan or the lookout needs it.
  pub errands: Errands = Errands(),

  // How often a plan has picked a spare that has never answered. That's progress, since the spare
  // will now answer or be lost, and can't count again once it has.
  pub readonly untried_spares: Size = 0,
}

pub fn Outreach.new(timeouts_before_lost: Size) -> Outreach {
  Outreach { contacts: Contacts(timeouts_before_lost) }
}

// Returns the nodes that this timeout makes lost.
pub fn Outreach.on_timeout(edit self) -> List<NodeId> {
  var lost = List<NodeId>()
  for node in @errands.nodes() {
    if @contacts.on_timeout(node) {
      @lookout.on_lost(node)
      lost.push(node)
    } else if @may_rest(node) {
      @errands.rest(node)
    }
  }

  lost
}

// Returns true if the node was lost until now.
pub fn Outreach.on_answer(edit self, node: NodeId) -> Bool {
  @lookout.on_answer(node)
  was_lost = @contacts.on_answer(node)
  if was_lost { @errands.wake(node) }
  was_lost
}

fn Outreach.may_rest(self, node: NodeId) -> Bool {
  @contacts.lost.size > few_lost and @contacts.has_been_lost_for(node, rest_period)
}

// The resting nodes to ask at this timeout.
pub fn Outreach.take_turns(edit self) -> List<NodeId> { @errands.take_turns(rest_period) }

// A node that a plan needs is asked until it answers. One that no plan needs any more is only asked
// if the lookout is waiting for it.
pub fn Outreach.follow(edit self, revision: Revision) {
  for node in revision.released {
    if not @lookout.silent.has(node) { @errands.drop(node) }
  }

  for node in revision.needed {
    if not @contacts.answering.has(node) { @errands.list(node) }
  }

  @untried_spares += revision.newcomers.count(node => @contacts.is_untried(node))
}

pub fn Outreach.widen_lookout(edit self, group_size: Size, node_count: Size) {
  for node in @lookout.widen(group_size, node_count, @contacts.answering) { @errands.list(node) }
}

// Stops asking the nodes that only the lookout was waiting for.
pub fn Outreach.end_lookout(edit self, is_needed: fn(NodeId) -> Bool) {
  for node in replace(edit @lookout, Lookout()).silent {
    if not is_needed(node) { @errands.drop(node) }
  }
}
