"""Prints the trace of a made-up threaded server, which is the load that falseshare is timed on.

usage: server_trace.py [--arenas] [ACCESSES [SEED]]

With --arenas, each thread's pointers are in an arena of its own, two terabytes from the next.
"""
import random
import sys

has_arenas = "--arenas" in sys.argv
numbers = [int(arg) for arg in sys.argv[1:] if arg != "--arenas"]
accesses = numbers[0] if numbers else 10_000_000
rng = random.Random(numbers[1] if len(numbers) > 1 else 1)
main, workers = 41200, range(41201, 41217)
arena_ends = [0x55D0C8A012A0 + (arena << 41) for arena in range(1 + len(workers))]
free_pointers, lines = {}, []


def sites(name, count):
    return [f"{name}.c:{40 + 37 * at}" for at in range(count)]


def alloc(thread, label, size):
    arena = thread - main if has_arenas else 0
    unused = free_pointers.setdefault((arena, (size + 23) // 16), [])
    if unused:
        pointer = unused.pop()
    else:
        pointer = hex(arena_ends[arena])
        arena_ends[arena] += (size + 23) // 16 * 16
    lines.append(f"alloc {thread} {pointer} {label} {size}")
    return pointer, size, unused


def free(block):
    lines.append(f"free {block[0]}")
    block[2].append(block[0])


def access(kind, thread, block, offset=None, size=8):
    global accesses
    if offset is None:
        if rng.random() < 0.05:
            size = rng.randint(1, min(block[1], 256))
        offset = rng.randrange((block[1] - size) // 8 + 1) * 8
    lines.append(f"{kind} {thread} {block[0]} {offset} {size}")
    accesses -= 1


def kind(write_chance):
    return "write" if rng.random() < write_chance else "read"


lock = alloc(main, "queue.c:31", 8)
flags = [alloc(main, label, 8) for label in sites("main", 2)]
counters = {w: [alloc(main, label, 8) for label in sites("stats", 4)] for w in workers}
buffers = {w: alloc(w, "worker.c:58", 16384) for w in workers}
connections = [alloc(main, rng.choice(sites("conn", 3)), 88) for _ in range(1000)]
table = alloc(main, "table.c:19", 1 << 20)
entries = [
    alloc(rng.choice(workers), rng.choice(sites("cache", 8)), 32 + 8 * rng.randrange(6))
    for _ in range(50_000)
]
rng.shuffle(entries)
request_sites = sites("request", 20)
in_use = {w: [] for w in workers}

while accesses > 0:
    worker = rng.choice(workers)
    mine = in_use[worker]
    for _ in range(rng.randint(1, 12)):
        choice = rng.random()
        if choice < 0.03:
            if len(mine) >= 8:
                free(mine.pop(rng.randrange(len(mine))))
            mine.append(alloc(worker, rng.choice(request_sites), 24 + 8 * rng.randrange(23)))
            access("write", worker, mine[-1], 0, mine[-1][1])
        elif choice < 0.22 and mine:
            access(kind(0.4), worker, rng.choice(mine))
        elif choice < 0.26:
            access("write", worker, lock, 0)
        elif choice < 0.32:
            access(kind(0.001), worker, rng.choice(flags), 0)
        elif choice < 0.42:
            access(kind(0.8), worker, rng.choice(counters[worker]), 0)
        elif choice < 0.57:
            access(kind(0.5), worker, buffers[worker])
        elif choice < 0.70:
            access(kind(0.4), worker, connections[worker - workers[0] + 16 * rng.randrange(62)])
        elif choice < 0.82:
            access("read", worker, table)
        else:
            access(kind(0.05), worker, entries[int(len(entries) * rng.random() ** 4)])
    if len(lines) > 100_000 or accesses <= 0:
        print("\n".join(lines))
        lines.clear()
