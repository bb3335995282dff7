# Two workers have an arena each, and the main thread's allocator has reused a freed block's bytes.
alloc main 0x55d0c8a012a0 args 48
alloc main 0x55d0c8a012e0 config 200
free 0x55d0c8a012a0
alloc main 0x55d0c8a012a0 queue_lock 8
alloc w1 0x7f7884000b70 job_count 8
alloc w2 0x7f7888000b70 job_count 8
alloc main 0x55d0c8a013b0 name 64
alloc main 0x55d0c8a012b0 stop_flag 4

write w1 0x55d0c8a012a0 0 8
write w1 0x7f7884000b70 0 8
write w2 0x7f7888000b70 0 8
read w2 0x55d0c8a012b0 0 4

write w1 0x55d0c8a012a0 0 8
write w1 0x7f7884000b70 0 8
write w2 0x7f7888000b70 0 8
read w2 0x55d0c8a012b0 0 4

write w1 0x55d0c8a012a0 0 8
write w1 0x7f7884000b70 0 8
write w2 0x7f7888000b70 0 8
read w2 0x55d0c8a012b0 0 4

write w1 0x55d0c8a012a0 0 8
write w1 0x7f7884000b70 0 8
write w2 0x7f7888000b70 0 8
read w2 0x55d0c8a012b0 0 4
