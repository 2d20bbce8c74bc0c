#!/usr/bin/env python3
"""Runs the built demo, which trains full-size codebooks, and checks what it prints and writes."""

import os
import re
import subprocess
import tempfile
import wave
from pathlib import Path

with tempfile.TemporaryDirectory() as temporary:
    folder = Path(temporary)
    subprocess.run(["stet", "build", "demo/main.stet", "-o", folder / "demo"], check=True)

    def demo(*args, **settings):
        """Returns the overall SNR of the three codebooks, for each percentage of flipped bits."""
        printed = subprocess.check_output(
            [folder / "demo", *args], cwd=folder, env={**os.environ, **settings}, text=True
        )
        print(printed)
        return {
            float(rate): [float(snr) for snr in re.findall(r"(\S+) \(", cells)]
            for rate, cells in re.findall(r"([\d.]+)%(.*)", printed)
        }

    table = demo("--out", "heard")
    ordinary, relabeled, retrained = table[0]
    assert ordinary > 12 and relabeled == ordinary and retrained > ordinary - 2
    ordinary, relabeled, retrained = table[2]
    assert relabeled > ordinary + 2.5 and retrained > relabeled + 2.5

    # Speech roughens gradually.
    fading = [row[2] for row in table.values()]
    assert len(fading) == 7 and all(0 < a - b < 3 for a, b in zip(fading, fading[1:]))

    for name in ["original", "ordinary", "relabeled", "retrained"]:
        with wave.open(str(folder / "heard" / f"{name}.wav")) as file:
            assert file.getparams()[:4] == (1, 2, 8000, 30 * 8000)

    # A codebook doesn't depend on how many cores trained it.
    for cores in ["1", "3"]:
        demo("heard/original.wav", "--error-rate", "0.05", "--out", cores, STET_CORES=cores)
    one, three = [(folder / cores / "retrained.codebook").read_bytes() for cores in ["1", "3"]]
    assert one == three

    # The demo never writes over its recording, whichever of its files that is and however it's
    # reached. It refuses before it has written anything.
    recording = (folder / "heard" / "original.wav").read_bytes()
    ways = {
        "it's named": b"overwrite",
        "the input is a link": b"overwrite",
        "the folder is a link": b"overwrite",
        "the output is a link": b"overwrite",
        "the output is a link that leaves its folder": b"denied",  # Stet won't follow this one.
    }

    for name in sorted(os.listdir(folder / "heard")):
        for way, reason in ways.items():
            place = folder / f"{name} {way}"
            given, out = place / "out" / name, place / "out"
            out.mkdir(parents=True)
            if way.startswith("the output"):
                given = (place if "leaves" in way else out) / "speech.wav"
                (out / name).symlink_to(os.path.relpath(given, out))
            given.write_bytes(recording)
            if way.startswith("the input"):
                given = place / "speech.wav"
                given.symlink_to(out / name)
            if way.startswith("the folder"):
                out = place / "link"
                out.symlink_to(place / "out")

            before = os.listdir(out)
            run = subprocess.run([folder / "demo", given, "--out", out], capture_output=True)
            assert given.read_bytes() == recording, f"{name} is lost when {way}"
            assert run.returncode == 1 and reason in run.stderr and os.listdir(out) == before
