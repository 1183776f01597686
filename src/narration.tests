import ./layout { Quorums, Swap }
import ./metadata { Seal }

test "the trace has its own words for each request to a node" {
  (request, words) = each(
    (storage.Request.append(7, "x", 5), "append 7, with 5 acknowledged"),
    (:fence, "fence"),
    (:read(7), "read 7"),
    (:restore(7, "x"), "restore 7"),
    (:copy(7, "x"), "copy 7"),
  )

  expect describe(:request(:reader(1), :node(2, request))) == "reader 1 -> node 2: {words}"
}

test "the trace has its own words for each reply from a node" {
  (reply, words) = each(
    (storage.Reply.appended(7), "appended 7"),
    (:refused, "refused"),
    (:fenced(5), "fenced, with 5 acknowledged"),
    (:found(7, "x"), "found 7"),
    (:absent(7), "absent 7"),
    (:restored(7), "restored 7"),
    (:copied(7), "copied 7"),
  )

  expect describe(:reply(:writer, :node(2, reply))) == "node 2 -> writer: {words}"
}

test "the trace tells what the store is asked, and what it has" {
  first = Record(Quorums { group_size: 2, copies: 2, acks: 1 })
  swapped = first.next(:open, first.layout.swapped(Swap { failed: 0, spare: 2 }, 10))
  sealed = swapped.next(:sealed(Seal { length: 12, reader: 0 }), swapped.layout)
  expect describe(:request(:reader(1), :store(:fetch))) == "reader 1 -> store: fetch"
  expect describe(:request(:writer, :store(:replace(swapped))))
    == "writer -> store: save version 1: entries from 10 go to nodes 2 1"
  expect describe(:reply(:reader(1), :store(sealed)))
    == "store -> reader 1: version 2: sealed at length 12"
}
