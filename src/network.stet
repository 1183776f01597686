// The packets that are on their way. The network may lose, repeat, delay and reorder them, but it
// never changes one or makes one up.
import ./messages { Reply, Request }
import ./metadata { ReaderId }

pub type Client = writer | reader(ReaderId) | repairer
pub type Packet = request(from: Client, Request) | reply(to: Client, Reply)

pub fn Packet.client(self) -> Client {
  match self {
    :request(client, _) | :reply(client, _) => client
  }
}

// Packets are numbered from 0, in the order that they were sent.
pub type PacketId = Size

pub type Network {
  pub readonly packets: Map<PacketId, Packet> = Map(),
  pub readonly sent: Size = 0,
}

pub fn Network.new() -> Network { Network {} }

pub fn Network.send(edit self, take packet: Packet) {
  claim every id, now in @packets { now == old packet or (old @packets).get(id) == now }

  @packets[@sent] = packet
  @sent += 1
}

pub fn Network.send_requests(edit self, from: Client, take requests: List<Request>) {
  claim every id, packet in @packets {
    (old @packets).get(id) == packet
      or packet is :request(sender, request) and sender == from and (old requests).has(request)
  }

  for request in take requests { @send(:request(from, request)) }
}

pub fn Network.discard(edit self, id: PacketId) { _ = @packets.swap_remove(id) }
