// A list that's cheap to copy, and to make new versions of. It's kept in chunks, and a version
// shares all but one of them with the version before.

const chunk_size = 256

pub type VersionedList<T: Copy + Owned> {
  pub readonly size: Size,
  chunks: Frozen<List<Frozen<List<T>>>>,
}
  claim @chunks.size == @size.ceil_div(chunk_size)
  claim every at in 0..@chunks.size { @chunks[at].size == min(chunk_size, @size - at * chunk_size) }

pub fn VersionedList.new<T: Copy + Owned>() -> VersionedList<T> {
  claim result.size == 0

  VersionedList { size: 0, chunks: Frozen.of(List<Frozen<List<T>>>()) }
}

pub fn VersionedList.at<T: Copy + Owned>(self, index: Int) -> read T {
  require 0 <= index < @size

  @chunks[index / chunk_size][index % chunk_size]
}

// The version with this item at `index`. If that's the list's size, the item is added.
pub fn VersionedList.with_item<T: Copy + Owned + Equal>(
  self,
  index: Size,
  take item: T,
) -> VersionedList<T> {
  require index <= @size
  claim result.size == max(@size, index + 1) and result.at(index) == old item
  claim every other in 0..@size { other == index or result.at(other) == @at(other) }

  var chunks = copy @chunks.value
  (which, offset) = (index / chunk_size, index % chunk_size)
  if which == chunks.size {
    chunks.push(Frozen.of([item]))
  } else {
    var chunk = copy chunks[which].value
    if offset == chunk.size { chunk.push(item) } else { chunk[offset] = item }
    chunks[which] = Frozen.of(chunk)
  }

  VersionedList { size: max(@size, index + 1), chunks: Frozen.of(chunks) }
}

pub fn VersionedList.list<T: Copy + Owned>(self) -> List<T> {
  List.filled_by(@size, index => @at(index))
}

test "it matches a plain list, and leaves the version before as it was" (changes: List<u16>) {
  var versioned = VersionedList<Int>(), plain = List<Int>()
  for index in 0..each(0, 255, 256, 700) {
    versioned = versioned.with_item(index, index)
    plain.push(index)
  }

  for change in changes {
    index = if change % 2 == 0 { plain.size } else { change % (plain.size + 1) }
    next = versioned.with_item(index, -Int(change))
    expect versioned.list() == plain
    if index == plain.size { plain.push(-Int(change)) } else { plain[index] = -Int(change) }
    versioned = next
  }

  expect versioned.list() == plain
}
