# Two workers count their jobs, and trade a lock. A third thread polls a flag.
alloc main jobs1 job_count 8
alloc main jobs2 job_count 8
alloc main lock queue_lock 8 64
alloc main stop stop_flag 4
alloc w1 node1 list_node 24
alloc w2 node2 list_node 24
alloc main stats stats 16 64

# Round 1
write w1 lock 0 8
read monitor stop 0 4
write w1 jobs1 0 8
write w1 stats 0 8
write w2 lock 0 8
read monitor stop 0 4
write w2 jobs2 0 8
write w2 stats 8 8
write w1 node1 0 8
write w2 node2 0 8
write w1 node1 8 8
write w2 node2 8 8

# Round 2
write w1 lock 0 8
read monitor stop 0 4
write w1 jobs1 0 8
write w1 stats 0 8
write w2 lock 0 8
read monitor stop 0 4
write w2 jobs2 0 8
write w2 stats 8 8
write w1 node1 0 8
write w2 node2 0 8
write w1 node1 8 8
write w2 node2 8 8

# Round 3
write w1 lock 0 8
read monitor stop 0 4
write w1 jobs1 0 8
write w1 stats 0 8
write w2 lock 0 8
read monitor stop 0 4
write w2 jobs2 0 8
write w2 stats 8 8
write w1 node1 0 8
write w2 node2 0 8
write w1 node1 8 8
write w2 node2 8 8

# Round 4
write w1 lock 0 8
read monitor stop 0 4
write w1 jobs1 0 8
write w1 stats 0 8
write w2 lock 0 8
read monitor stop 0 4
write w2 jobs2 0 8
write w2 stats 8 8
write w1 node1 0 8
write w2 node2 0 8
write w1 node1 8 8
write w2 node2 8 8

free node1
free node2
