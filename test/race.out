    57 ms  node 2 goes down
   132 ms  writer saves version 1: entries from 23 go to nodes 0 1 4 3
   295 ms  writer crashes
   295 ms  the writer seems dead
   318 ms  reader 0 saves version 2: recovering
   325 ms  reader 0 fences the last group
   331 ms  reader 2 fences the last group
   335 ms  reader 1 fences the last group
   338 ms  reader 0 searches from entry 57
   344 ms  reader 1 searches from entry 57
   345 ms  reader 2 searches from entry 56
   394 ms  reader 1 restored 2 entries, and proposes length 59
   402 ms  reader 1 saves version 3: sealed at length 59
   408 ms  reader 1 accepts length 59
   419 ms  reader 0 accepts length 59
   429 ms  reader 2 restored 4 entries, and proposes length 60
   439 ms  reader 2 accepts length 59
   447 ms  node 1 goes down

Placement, from version 3 of the record:
  entries 0-22   nodes 0 1 2 3
  entries 23-58  nodes 0 1 4 3

Writer: 60 written, 57 acknowledged
Reader 0: the last entry is 58
Reader 1: the last entry is 58
Reader 2: the last entry is 58
Final length: 59, sealed by reader 1
