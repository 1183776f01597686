test "a node stores the writer's entries, and gives them to a reader" {
  var node = Node {}
  expect node.handle(:append(0, "a", 0)) == :appended(0)
  expect node.handle(:read(0)) == :found(0, "a")
  expect node.handle(:read(1)) == :absent(1)
}

test "a fence reports the most that the writer said it had acknowledged" {
  var node = Node {}
  _ = node.handle(:append(5, "f", 4))
  _ = node.handle(:append(3, "d", 2))
  expect node.handle(:fence) == :fenced(4)
}

test "any request from a reader or the repairer shuts the writer out" {
  var node = Node {}
  _ = node.handle(each(Request.fence, :read(0), :restore(7, "h"), :copy(7, "h")))
  expect node.handle(:append(0, "a", 0)) == :refused
  expect node.handle(:read(0)) == :absent(0)
}

test "a reader can restore an entry behind the fence, but can't overwrite one" {
  var node = Node {}
  _ = node.handle(:append(0, "a", 0))
  _ = node.handle(:fence)
  expect node.handle(:restore(0, "other")) == :restored(0)
  expect node.handle(:restore(1, "b")) == :restored(1)
  expect node.handle(:read(0)) == :found(0, "a")
  expect node.handle(:read(1)) == :found(1, "b")
}

test "the repairer's copy is marked as its own, and never replaces one that's there" {
  var node = Node {}
  _ = node.handle(:append(0, "a", 0))
  expect node.handle(:copy(0, "other")) == :copied(0)
  expect node.handle(:copy(1, "b")) == :copied(1)
  expect node.entries[0] == Stored { payload: "a", source: :writer }
  expect node.entries[1] == Stored { payload: "b", source: :repairer }
}
