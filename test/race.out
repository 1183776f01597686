   136 ms  node 0 goes down
   210 ms  writer saves version 1: entries from 32 go to nodes 4 1 2 3
   315 ms  writer crashes
   315 ms  the writer seems dead
   345 ms  reader 0 saves version 2: recovering
   347 ms  reader 0 fences the last group
   354 ms  reader 1 fences the last group
   361 ms  reader 0 searches from entry 58
   364 ms  reader 1 searches from entry 58
   365 ms  reader 2 fences the last group
   374 ms  reader 2 searches from entry 56
   395 ms  reader 1 restored 1 entry, and proposes length 59
   399 ms  reader 1 saves version 3: sealed at length 59
   402 ms  node 4 goes down
   402 ms  reader 1 accepts length 59
   413 ms  reader 2 accepts length 59
   416 ms  reader 0 restored 2 entries, and proposes length 60
   421 ms  reader 0 accepts length 59

Placement, from version 3 of the record:
  entries 0-31   nodes 0 1 2 3
  entries 32-58  nodes 4 1 2 3

Writer: 60 written, 58 acknowledged
Reader 0: the last entry is 58
Reader 1: the last entry is 58
Reader 2: the last entry is 58
Final length: 59, sealed by reader 1
