# Notes

## Open questions about the spec
- **Can a node lose its disk?** The spec doesn't say. Here a failed node goes silent, and keeps its
  entries and its fence. A node that came back empty would deny entries that it once stored, so it
  would have to rejoin as a new node.
- **How many copies make "no holes"?** Here it's as many as an acknowledgment takes. Nothing tops an
  entry up to its full number of copies afterward.
- **Can the metadata store fail?** Here it's one reliable record with compare-and-set. Only the
  messages to and from it are lost, repeated and delayed.

## Rules that must always hold
1. An entry that the writer acknowledged is in the sealed log, even if it was acknowledged after the
   seal.
2. The sealed log has no holes: each of its entries is on enough of the nodes that the record names
   for it, exactly as it was written.
3. A timeout never counts as proof that an entry is absent. If too few nodes answer, the log stays
   unsealed.
4. All readers agree on the last entry, however many recover at once, and a sealed record never
   changes.
5. A node that has answered a reader never takes another write from the writer.
