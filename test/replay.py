#!/usr/bin/env python3
"""Plans large migrations with the built program, and runs what it prints on real bytes.

A layout is a list of (name, size) pairs, which lie end to end from offset 0.
"""
import os
import random
import subprocess
from collections import namedtuple

rng = random.Random(1)

# `space` is "region" or "scratch".
Place = namedtuple("Place", "space start size")
Step = namedtuple("Step", "source target direction")

LOG = ("log", 2**20)


def gap(size):
    return (None, size)


def random_blocks(count, longest):
    return [(f"b{i}", rng.randint(1, longest)) for i in range(count)]


def shuffled(layout):
    return rng.sample(layout, len(layout))


def region_size(layout):
    return sum(size for _, size in layout)


def places_in(layout):
    """Returns each block's place, by name."""
    places, start = {}, 0
    for name, size in layout:
        if name is not None:
            places[name] = Place("region", start, size)
        start += size
    return places


def blocks_plus_roomfuls(old, new, room):
    """Returns blocks that move + bytes that move ÷ room, which the README's figures multiply."""
    targets = places_in(new)
    sizes = [place.size for name, place in places_in(old).items() if targets[name] != place]
    return len(sizes) + sum(sizes) / room


def plan(old, new, scratch, copy_limit=None, resumable=False, locate=None):
    """Returns the lines that the program prints."""
    for path, layout in (("old", old), ("new", new)):
        with open(path, "w") as file:
            file.write(f"region {region_size(layout)}\n")
            file.writelines(f"{name} {at.start} {at.size}\n" for name, at in places_in(layout).items())
    command = [os.environ["PROGRAM"], "old", "new", "--scratch", str(scratch)]
    if resumable:
        command += ["--resumable"]
    if copy_limit is not None:
        command += ["--max-copy", str(copy_limit)]
    if locate is not None:
        command += ["--locate", str(locate)]
    return subprocess.run(command, check=True, stdout=subprocess.PIPE, text=True).stdout.splitlines()


def read_place(address, size):
    space, start = address.split("+")
    return Place(space, int(start), int(size))


def read_steps(lines, copy_limit):
    """Returns a listing's steps, and checks that none is too long."""
    steps = []
    for line in lines:
        if not line.startswith("#"):
            source, target, size, direction = line.split()[1:5]
            assert copy_limit is None or int(size) <= copy_limit
            steps.append(Step(read_place(source, size), read_place(target, size), direction))
    return steps


class Recorder:
    """A region that starts with random bytes in the old layout, and its scratch."""

    def __init__(self, old, scratch):
        region = bytearray(rng.randbytes(region_size(old)))
        self.spaces = {"region": region, "scratch": bytearray(scratch)}
        self.saved_blocks = self.blocks_in(old)

    def read(self, place):
        space, start, size = place
        assert start + size <= len(self.spaces[space])
        return self.spaces[space][start : start + size]

    def write(self, place, contents):
        space, start, size = place
        assert start + size <= len(self.spaces[space])
        self.spaces[space][start : start + size] = contents

    def run(self, step):
        source, target, direction = step
        if source.space == target.space and abs(target.start - source.start) < source.size:
            assert direction == ("backward" if target.start > source.start else "forward")
        self.write(target, self.read(source))

    def blocks_in(self, layout):
        return {name: self.read(place) for name, place in places_in(layout).items()}

    def blocks_from_pieces(self, lines):
        """Puts the blocks together from the pieces that --locate gives."""
        blocks = {}
        for name, offset, size, address in map(str.split, lines):
            block = blocks.setdefault(name, bytearray())
            assert int(offset) == len(block)
            block += self.read(read_place(address, size))
        return blocks


def replay(old, new, scratch, copy_limit=None):
    """Checks that every block arrives and that the summary is right. Returns the count of steps."""
    recorder = Recorder(old, scratch)
    lines = plan(old, new, scratch, copy_limit)
    steps = read_steps(lines, copy_limit)
    for step in steps:
        recorder.run(step)
    assert recorder.blocks_in(new) == recorder.saved_blocks

    written = [step.target for step in steps]
    cost = sum(place.size for place in written)
    scratch_used = max((at.start + at.size for at in written if at.space == "scratch"), default=0)
    assert f"# cost: {cost} bytes in {len(steps)} steps" in lines
    assert lines[-2].startswith(f"# scratch used: {scratch_used} byte")
    return len(steps)


def replay_with_cuts(old, new, scratch, copy_limit=None):
    """Runs a resumable program on a recorder that keeps losing power, and once recovers the blocks
    from its memory. Returns the count of steps."""
    recorder = Recorder(old, scratch)
    lines = plan(old, new, scratch, copy_limit, resumable=True)
    assert lines[-2:] == ["# resumable after a power cut", "# verified on labeled memory"]
    steps = read_steps(lines, copy_limit)
    dumped_at = rng.randrange(len(steps))
    for count, step in enumerate(steps):
        assert step.direction == "forward"
        recorder.write(step.target, rng.randbytes(step.target.size))
        if count == dumped_at:
            located = plan(old, new, scratch, copy_limit, resumable=True, locate=count)
            assert located[:2] == [lines[0], f"# steps finished: {count} of {len(steps)}"]
            assert recorder.blocks_from_pieces(located[2:-1]) == recorder.saved_blocks
        recorder.run(step)
    assert recorder.blocks_in(new) == recorder.saved_blocks
    return len(steps)


def test_a_shuffle_of_a_full_16_mb_region():
    """It takes more steps if narrow holes don't wait for wide ones."""
    old = random_blocks(200, 160_000)
    assert replay(old, shuffled(old), 4096) <= 100_000


def test_a_large_swap_in_which_one_spare_byte_changes_ends():
    a, b = ("a", 2**23), ("b", 2**23)
    assert replay([a, b, gap(1)], [gap(1), b, a], 65536) <= 1000


def test_the_plain_figure_with_the_most_blocks_and_the_least_scratch():
    for free in (0, 1, 3, 255):
        old = random_blocks(20, 1_000_000) + [gap(free)]
        new = shuffled(old)
        assert replay(old, new, 256) <= 10 * blocks_plus_roomfuls(old, new, 256)


def test_very_many_blocks_that_each_wait_for_the_next():
    blocks = random_blocks(200_000, 40)
    assert replay(blocks + [gap(1)], [gap(1)] + blocks, 0) == len(blocks)


def test_very_many_small_cycles():
    blocks = [(f"b{i}", 16) for i in range(100_000)]
    assert replay(blocks, blocks[::-1], 16) == len(blocks) // 2 * 3


def test_one_free_byte_that_every_other_has_to_pass_through():
    a, b = ("a", 100_000), ("b", 150_001)
    replay([a, b, gap(1)], [b, a, gap(1)], 0)


def test_a_slide_with_room_of_either_kind():
    assert replay_with_cuts([LOG, gap(4)], [gap(4), LOG], 4096) <= 600
    assert replay_with_cuts([LOG, gap(4), gap(4096)], [gap(4), LOG, gap(4096)], 0) <= 600


def test_a_slide_through_the_target_of_a_block_that_has_yet_to_go():
    other = ("other", 2**20)
    old, new = [other, gap(65536), LOG, gap(4)], [gap(65536), other, gap(4), LOG]
    assert replay_with_cuts(old, new, 0) <= 100
    assert replay_with_cuts(old, new, 0, copy_limit=4096) <= 800


def test_the_resumable_figure_with_the_most_blocks_and_the_least_room():
    for scratch, free_in_both in ((256, 0), (0, 256)):
        blocks = random_blocks(20, 500_000) + [gap(3)]
        old, new = [gap(free_in_both)] + blocks, [gap(free_in_both)] + shuffled(blocks)
        assert replay_with_cuts(old, new, scratch) <= 20 * blocks_plus_roomfuls(old, new, 256)


def test_very_many_slides_that_are_parked_if_that_saves_steps():
    blocks = random_blocks(100_000, 40)
    step_count = replay_with_cuts(blocks + [gap(1)], [gap(1)] + blocks, 64)
    assert step_count == sum(min(size, 2) for _, size in blocks)


def test_copy_limits_below_and_above_the_allowance():
    old = random_blocks(20, 100_000) + [gap(256)]
    new = shuffled(old)
    for copy_limit in (7, 1000, 16384):
        replay(old, new, 4096, copy_limit)
        replay_with_cuts(old, new, 4096, copy_limit)


def gathering(count):
    """Returns layouts in which records and their checksums are gathered in front of the log."""
    records = [(f"r{i}", 512) for i in range(count)]
    checksums = [(f"c{i}", 4) for i in range(count)]
    trips, cfg, gps = ("trips", 1024 * count), ("cfg", 512 * count), ("gps", 512 * count)
    interleaved = [block for pair in zip(records, checksums) for block in pair]
    return [trips, LOG, *interleaved, cfg, gps], [cfg, *records, *checksums, gps, LOG, trips]


def test_a_plain_program_that_is_planned_again():
    old, new = gathering(8)
    assert replay(old, new, 4096) <= 2810


def test_a_resumable_program_that_is_planned_again():
    old, new = gathering(7)
    small_slide = [("id", 64), ("tag", 4)]
    assert replay_with_cuts(old + small_slide, new + small_slide[::-1], 7168) <= 3375


def test_a_slide_with_a_copy_limit_is_parked_only_if_that_saves_steps():
    old, new = [LOG, gap(4)], [gap(4), LOG]
    assert replay_with_cuts(old, new, 4096, copy_limit=1024) == 2 * 2**20 // 1024
    assert replay_with_cuts(old, new, 4096, copy_limit=8) == 2**20 // 4


def test_very_many_slides_that_are_each_all_that_obstructs_the_next():
    blocks = random_blocks(50_000, 40)
    replay_with_cuts(blocks + [gap(1)], [gap(1)] + blocks, 64, copy_limit=5)
    replay_with_cuts([gap(1)] + blocks, blocks + [gap(1)], 64, copy_limit=5)


def test_the_largest_region():
    """If the program is resumable, b slides through scratch. A limit cuts it into 65,536 parts."""
    a, b = ("a", 4096), ("b", 2**56 - 4096)
    for copy_limit, resumable, cost, step_count in (
        (None, False, 2**56 + 4096, 3),
        (None, True, 2**57, 4),
        (2**40, False, 2**56 + 4096, 2**16 + 2),
        (2**40, True, 2**57, 2**17 + 2),
    ):
        lines = plan([a, b], [b, a], 2**56, copy_limit, resumable)
        assert f"# cost: {cost} bytes in {step_count} steps" in lines


if __name__ == "__main__":
    for test in [value for name, value in globals().items() if name.startswith("test_")]:
        test()
