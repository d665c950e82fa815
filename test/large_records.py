#!/usr/bin/env python3
"""Runs each command on a queue with a million records.

Commands would take days to make that many, so this writes their log itself. For the format, see
`stet doc BYTES.binary`.
"""
import os
import subprocess

COUNT = 1_000_000


def name(word):
    hashed = 0x811C9DC5
    for byte in word.encode():
        hashed = (hashed ^ byte) * 0x01000193 & 0xFFFFFFFF
    return (hashed ^ hashed >> 16) & 0xFFFF


def number(value, kind=0):
    if value < 24:
        return bytes([kind + value])
    size = (value.bit_length() + 7) // 8
    return bytes([kind + 23 + size]) + value.to_bytes(size, "little")


def text(value):
    return number(len(value), 64) + value.encode()


def case(word, size):
    return number(size, 192) + name(word).to_bytes(2, "little")


def struct(**fields):
    words = sorted(fields, key=name)
    names = b"".join(name(word).to_bytes(2, "little") for word in words)
    return number(len(words), 128) + names + b"".join(fields[word] for word in words)


def crc32c(data):
    table = list(range(256))
    for _ in range(8):
        table = [entry >> 1 ^ (0x82F63B78 if entry & 1 else 0) for entry in table]
    crc = 0xFFFFFFFF
    for byte in data:
        crc = table[crc & 255 ^ byte] ^ crc >> 8
    return crc ^ 0xFFFFFFFF


def label(index):
    return f"RMA-{index:07}"


def write_queue():
    change, add, deliver = case("change", 2), case("add", 2), case("deliver", 3)
    finish, moment = case("finish_inspected", 3), number(1_800_000_000_000_000)
    finding = struct(verdict=case("scrap", 0), note=text("cracked screen"))
    labels = [text(label(index)) for index in range(1, COUNT + 1)]

    log = bytearray(change + add + number(COUNT, 96) + b"".join(labels) + number(3) + moment)
    for delivery, parcel in enumerate(labels, 1):
        log += change + deliver + parcel + text("ann") + moment + moment
        log += change + finish + parcel + number(delivery) + finding + moment

    head = struct(log=case("a", 0), size=number(len(log)), checksum=number(crc32c(log)))
    os.mkdir("q")
    with open("q/log.a", "wb") as file:
        file.write(log)
    with open("q/head", "wb") as file:
        file.write(crc32c(head).to_bytes(4, "little") + head)


def lines_of(*arguments):
    command = [os.environ["PROGRAM"], "q", *map(str, arguments)]
    return subprocess.run(command, check=True, capture_output=True, text=True).stdout.splitlines()


def line(index):
    return f"{index}\t{label(index)}\tinspected\tscrap\t1/3\t{index}\tann\tcracked screen"


write_queue()
assert lines_of("records") == [line(index) for index in range(1, COUNT + 1)]

imported = [label(index) for index in range(COUNT - 49_999, COUNT + 3)]
statuses = [added.split("\t")[1] for added in lines_of("add", "--attempts", 1, *imported)]
assert statuses == ["already-finished"] * 50_000 + ["added"] * 2

repeat = lines_of("ack", label(1), 1, "--verdict", "scrap", "--note", "cracked screen")
assert repeat == [f"{label(1)}\talready-inspected"]

assert lines_of("allow", label(COUNT + 1), 2) == [f"{label(COUNT + 1)}\twaiting\t0/2"]
for inspector in ["bob", "cat"]:
    lines_of("claim", inspector)
lines_of("ack", label(COUNT + 1), COUNT + 1)
lines_of("release", label(COUNT + 2), COUNT + 2)
lines_of("resolve", label(COUNT + 2), "--by", "sue")
assert lines_of("list") == []
assert [new.split("\t")[6] for new in lines_of("records", "--after", COUNT)] == ["bob", "sue"]

assert lines_of("forget", 1) == ["forgot\t1"]
assert lines_of("records", "--parcel", label(2)) == [line(2)]
assert lines_of("forget", COUNT + 2) == [f"forgot\t{COUNT + 1}"]
assert sum(entry.stat().st_size for entry in os.scandir("q")) < 1000
