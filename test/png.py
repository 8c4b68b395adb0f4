#!/usr/bin/env python3
"""Decodes the built program's PNGs with zlib, and compares them with its PBMs."""
import os
import struct
import subprocess
import zlib
from pathlib import Path


def chunks_of(png):
    assert png[:8] == b"\x89PNG\r\n\x1a\n"
    at = 8
    while at < len(png):
        size, kind = struct.unpack_from(">I4s", png, at)
        body, checksum = struct.unpack_from(f">{size}sI", png, at + 8)
        assert checksum == zlib.crc32(kind + body)
        yield kind, body
        at += size + 12


Path("key").write_text("(or dots (every 7)) (vert falling (every 5))")
Path("arms").write_text("(shield x (per-bend or vert))")
for width, height in [(1, 2), (64, 77), (101, 122), (1200, 1440)]:
    command = [os.environ["PROGRAM"], "arms", "-k", "key", "-w", str(width), "-o", "out"]
    for options in [["--dpi", "1200"], ["--format", "pbm"]]:
        subprocess.run(command + options, check=True, stdout=subprocess.DEVNULL)

    chunks = dict(chunks_of(Path(f"out/x-{width}.png").read_bytes()))
    assert list(chunks) == [b"IHDR", b"pHYs", b"IDAT", b"IEND"]
    assert struct.unpack(">II5B", chunks[b"IHDR"]) == (width, height, 1, 0, 0, 0, 0)
    assert struct.unpack(">IIB", chunks[b"pHYs"]) == (47244, 47244, 1)

    _, size, ink = Path(f"out/x-{width}.pbm").read_bytes().split(b"\n", 2)
    assert size.decode() == f"{width} {height}"
    stride = (width + 7) // 8
    paper = bytes(255 - byte for byte in ink)
    rows = [b"\0" + paper[y * stride : (y + 1) * stride] for y in range(height)]
    assert zlib.decompress(chunks[b"IDAT"]) == b"".join(rows)
