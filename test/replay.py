#!/usr/bin/env python3
"""Plans large migrations with the built program, and runs what it prints on real bytes."""
import os
import random
import subprocess

rng = random.Random(1)


def offsets(parts):
    """Packs (name, size) pairs from offset 0. A part named None is a gap."""
    placed, at = {}, 0
    for name, size in parts:
        if name is not None:
            placed[name] = (at, size)
        at += size
    return placed, at


def plan(old, new, scratch, *options):
    for path, parts in (("old", old), ("new", new)):
        placed, region = offsets(parts)
        with open(path, "w") as file:
            file.write(f"region {region}\n")
            file.writelines(f"{name} {at} {size}\n" for name, (at, size) in placed.items())
    command = [os.environ["PROGRAM"], "old", "new", "--scratch", str(scratch), *options]
    return subprocess.run(command, check=True, stdout=subprocess.PIPE, text=True).stdout.splitlines()


def limit_option(limit):
    return ["--max-copy", str(limit)] if limit else []


def steps_in(lines, limit):
    """Returns FROM, TO, SIZE and DIRECTION for each step, and checks that none is too long."""
    steps = [line.split()[1:5] for line in lines if not line.startswith("#")]
    assert limit is None or all(int(size) <= limit for _, _, size, _ in steps)
    return steps


def replay(old, new, scratch, limit=None):
    """Checks that every block arrives and that the summary is right. Returns the count of steps."""
    (sources, region), (targets, _) = offsets(old), offsets(new)
    original = rng.randbytes(region)
    memory = {"region": bytearray(original), "scratch": bytearray(scratch)}
    lines = plan(old, new, scratch, *limit_option(limit))
    steps = steps_in(lines, limit)
    cost = scratch_used = 0
    for source, target, size, direction in steps:
        (from_space, start), (to_space, to) = source.split("+"), target.split("+")
        start, to, size = int(start), int(to), int(size)
        assert start + size <= len(memory[from_space]) and to + size <= len(memory[to_space])
        if from_space == to_space and abs(to - start) < size:
            assert direction == ("backward" if to > start else "forward")
        memory[to_space][to : to + size] = memory[from_space][start : start + size]
        cost += size
        if to_space == "scratch":
            scratch_used = max(scratch_used, to + size)

    for name, (to, size) in targets.items():
        start = sources[name][0]
        assert memory["region"][to : to + size] == original[start : start + size], name
    assert f"# cost: {cost} bytes in {len(steps)} steps" in lines
    assert lines[-2].startswith(f"# scratch used: {scratch_used} byte")
    return len(steps)


def span(address, size):
    space, start = address.split("+")
    return space, slice(int(start), int(start) + int(size))


def replay_with_cuts(old, new, scratch, limit=None):
    """Runs a resumable program on a recorder that keeps losing power, and once recovers the blocks
    from its memory. Returns the count of steps."""
    (sources, region), (targets, _) = offsets(old), offsets(new)
    original = rng.randbytes(region)
    wanted = {name: original[at : at + size] for name, (at, size) in sources.items()}
    memory = {"region": bytearray(original), "scratch": bytearray(scratch)}
    options = ["--resumable", *limit_option(limit)]
    lines = plan(old, new, scratch, *options)
    assert lines[-2:] == ["# resumable after a power cut", "# verified on labeled memory"]
    steps = steps_in(lines, limit)
    dumped_at = rng.randrange(len(steps))
    for count, (source, target, size, direction) in enumerate(steps):
        (from_space, read), (to_space, written) = span(source, size), span(target, size)
        assert direction == "forward"
        assert read.stop <= len(memory[from_space]) and written.stop <= len(memory[to_space])
        memory[to_space][written] = rng.randbytes(int(size))
        if count == dumped_at:
            found = {name: bytearray() for name in targets}
            places = plan(old, new, scratch, *options, "--locate", str(count))
            assert places[:2] == [lines[0], f"# steps finished: {count} of {len(steps)}"]
            for name, offset, length, address in map(str.split, places[2:-1]):
                space, place = span(address, length)
                assert int(offset) == len(found[name])
                found[name] += memory[space][place]
            assert found == wanted
        memory[to_space][written] = memory[from_space][read]

    for name, (to, size) in targets.items():
        assert memory["region"][to : to + size] == wanted[name], name
    return len(steps)


def blocks(count, longest):
    return [(f"b{i}", rng.randint(1, longest)) for i in range(count)]


# A full region of about 16 MB, shuffled. If narrow holes don't wait for wide ones, it takes more steps.
old = blocks(200, 160_000)
assert replay(old, rng.sample(old, len(old)), 4096) <= 100_000

# Two 8 MB blocks are swapped, and one spare byte changes ends.
a, b = ("a", 2**23), ("b", 2**23)
assert replay([a, b, (None, 1)], [(None, 1), b, a], 65536) <= 1000

# The limit on steps, with the most blocks and the least scratch that it's promised for.
for gap in (0, 1, 3, 255):
    old = blocks(20, 1_000_000) + [(None, gap)]
    new = rng.sample(old, len(old))
    (sources, _), (targets, _) = offsets(old), offsets(new)
    moving = [size for name, (at, size) in sources.items() if targets[name][0] != at]
    assert replay(old, new, 256) <= 10 * (len(moving) + sum(moving) / 256)

# Every block slides up by one byte, so each waits for the next.
old = blocks(200_000, 40)
assert replay(old + [(None, 1)], [(None, 1)] + old, 0) == len(old)

# Many small cycles.
old = [(f"b{i}", 16) for i in range(100_000)]
assert replay(old, old[::-1], 16) == len(old) // 2 * 3

# One free byte, which every other byte has to pass through.
a, b = ("a", 100_000), ("b", 150_001)
replay([a, b, (None, 1)], [b, a, (None, 1)], 0)

# The largest region there can be.
a, b = ("a", 4096), ("b", 2**56 - 4096)
assert f"# cost: {2**56 + 4096} bytes in 3 steps" in plan([a, b], [b, a], 2**56)

# Resumable programs. A lone 1 MB block slides by 4 bytes, with 4 KB of room of either kind.
log, gap, stretch = ("log", 2**20), (None, 4), (None, 4096)
assert replay_with_cuts([log, gap], [gap, log], 4096) <= 600
assert replay_with_cuts([log, gap, stretch], [gap, log, stretch], 0) <= 600

# With no room of either kind, a block slides through another's target before that one goes.
wide, other = (None, 65536), ("other", 2**20)
assert replay_with_cuts([other, wide, log, gap], [wide, other, gap, log], 0) <= 100
assert replay_with_cuts([other, wide, log, gap], [wide, other, gap, log], 0, 4096) <= 800

# Their limit on steps, with the most blocks and the least room that it's promised for.
for scratch, stretch in ((256, []), (0, [(None, 256)])):
    old = blocks(20, 500_000) + [(None, 3)]
    new = rng.sample(old, len(old))
    (sources, _), (targets, _) = offsets(old), offsets(new)
    moving = [size for name, (at, size) in sources.items() if targets[name][0] != at]
    limit = 20 * (len(moving) + sum(moving) / 256)
    assert replay_with_cuts(stretch + old, stretch + new, scratch) <= limit

# Very many blocks slide by one byte, and are parked if they're longer than two.
old = blocks(100_000, 40)
steps = replay_with_cuts(old + [(None, 1)], [(None, 1)] + old, 64)
assert steps == sum(min(size, 2) for _, size in old)

# The largest region there can be, where b slides by 4096 bytes through scratch.
a, b = ("a", 4096), ("b", 2**56 - 4096)
assert f"# cost: {2**57} bytes in 4 steps" in plan([a, b], [b, a], 2**56, "--resumable")

# A copy limit. Twenty shuffled blocks in about 1 MB, with limits below and above the allowance.
old = blocks(20, 100_000) + [(None, 256)]
new = rng.sample(old, len(old))
for limit in (7, 1000, 16384):
    replay(old, new, 4096, limit)
    replay_with_cuts(old, new, 4096, limit)

# Records and their checksums are gathered in front of the log. Both of these are planned again.
for count, slide in ((8, []), (7, [("id", 64), ("tag", 4)])):
    records = [(f"r{i}", 512) for i in range(count)]
    checksums = [(f"c{i}", 4) for i in range(count)]
    trips, cfg, gps = ("trips", 1024 * count), ("cfg", 512 * count), ("gps", 512 * count)
    old = [trips, log, *(b for pair in zip(records, checksums) for b in pair), cfg, gps, *slide]
    new = [cfg, *records, *checksums, gps, log, trips, *slide[::-1]]
    if slide:
        assert replay_with_cuts(old, new, 7168) <= 3375
    else:
        assert replay(old, new, 4096) <= 2810

# The 1 MB block slides through scratch if that saves steps, and otherwise directly.
assert replay_with_cuts([log, gap], [gap, log], 4096, 1024) == 2 * 2**20 // 1024
assert replay_with_cuts([log, gap], [gap, log], 4096, 8) == 2**20 // 4

# Very many blocks slide by one byte, and each is all that's in the next one's way.
old = blocks(50_000, 40)
replay_with_cuts(old + [(None, 1)], [(None, 1)] + old, 64, 5)
replay_with_cuts([(None, 1)] + old, old + [(None, 1)], 64, 5)

# The largest region there can be, where b goes in 65,536 parts.
lines = plan([a, b], [b, a], 2**56, "--max-copy", str(2**40))
assert f"# cost: {2**56 + 4096} bytes in {2**16 + 2} steps" in lines
lines = plan([a, b], [b, a], 2**56, "--max-copy", str(2**40), "--resumable")
assert f"# cost: {2**57} bytes in {2**17 + 2} steps" in lines
