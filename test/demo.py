#!/usr/bin/env python3
"""Runs the built demo, which trains full-size codebooks, and checks what it prints and writes."""

import math
import os
import re
import struct
import subprocess
import tempfile
import wave
from pathlib import Path

with tempfile.TemporaryDirectory() as temporary:
    folder = Path(temporary)
    subprocess.run(["stet", "build", "demo/main.stet", "-o", folder / "demo"], check=True)

    def demo(*args, **settings):
        """Returns each table, as the three overall SNRs for each percentage of flipped bits."""
        printed = subprocess.check_output(
            [folder / "demo", *args], cwd=folder, env={**os.environ, **settings}, text=True
        )
        print(printed)
        return [
            {
                float(rate) if rate else name: [float(snr) for snr in re.findall(r"(\S+) \(", cells)]
                for rate, name, cells in re.findall(r"(?:([\d.]+)%|(dropouts))(.*)", part)
            }
            for part in printed.split("\n\n")
        ]

    table, ways = demo("--out", "heard")
    ordinary, relabeled, retrained = table[0]
    assert ordinary > 12 and relabeled == ordinary and retrained > ordinary - 2
    ordinary, relabeled, retrained = table[2]
    assert relabeled > ordinary + 2.5 and retrained > relabeled + 2.5

    # Looking after loud sounds and quiet channels costs speech no more than 0.2 dB.
    assert all(score >= least for score, least in zip(table[0], [12.8, 12.8, 11.6]))
    assert all(score >= least for score, least in zip(table[2], [2.6, 5.7, 8.9]))

    # Speech roughens gradually.
    fading = [row[2] for row in table.values()]
    assert len(fading) == 7 and all(0 < a - b < 3 for a, b in zip(fading, fading[1:]))

    # Doubts change nothing on a clear link, help under static, and silence a dead one.
    assert ways.pop(0) == [table[0][2]] * 3 and ways[50][1:] == [0, 0]
    assert len(ways) == 7 and all(by_bit > plain for plain, _, by_bit in ways.values())

    sounds = {}
    for name in "original ordinary relabeled retrained dropouts-plain dropouts-doubts".split():
        with wave.open(str(folder / "heard" / f"{name}.wav")) as file:
            assert file.getparams()[:4] == (1, 2, 8000, 30 * 8000)
            sounds[name] = struct.unpack("<240000h", file.readframes(240_000))

    # The two files are what the table scored, and a dropout is a roar in one and silence in the other.
    def snr(name):
        noise = sum((a - b) ** 2 for a, b in zip(sounds["original"], sounds[name]))
        return round(10 * math.log10(sum(a * a for a in sounds["original"]) / noise), 1)

    assert [snr("dropouts-plain"), snr("dropouts-doubts")] == ways["dropouts"][::2]
    lost = slice(380 * 40, 400 * 40)
    assert max(sounds["dropouts-plain"][lost]) > 2000 and not any(sounds["dropouts-doubts"][lost])

    # A codebook doesn't depend on how many cores trained it.
    for cores in ["1", "3"]:
        demo("heard/original.wav", "--error-rate", "0.05", "--out", cores, STET_CORES=cores)
    one, three = [(folder / cores / "retrained.codebook").read_bytes() for cores in ["1", "3"]]
    assert one == three

    def write_wav(name, sample_rate, samples):
        with wave.open(str(folder / name), "wb") as file:
            file.setparams((1, 2, sample_rate, 0, "NONE", ""))
            file.writeframes(struct.pack(f"<{len(samples)}h", *samples))

    # The files keep the recording's sample rate, and what's heard fills out its last frame.
    write_wav("wide.wav", 16_000, sounds["original"][:32_000] + (5,))
    demo("wide.wav", "--out", "wide")
    for name in sounds:
        with wave.open(str(folder / "wide" / f"{name}.wav")) as file:
            assert file.getparams()[2:4] == (16_000, 8001 if name == "original" else 8040)

    # A run that's refused prints no table and makes no folder. Only the first 6,000 are trained on.
    write_wav("late.wav", 8000, (0,) * 6000 + sounds["original"][:2000])
    for args, code, message in [
        (["late.wav"], 1, "the training audio is silent, or shorter than a frame"),
        (["--error-rate", "0.6"], 2, "--error-rate must be 0.0 to 0.5"),
    ]:
        command = [folder / "demo", *args, "--out", "refused"]
        run = subprocess.run(command, cwd=folder, capture_output=True, text=True)
        assert run.returncode == code and message in run.stderr and not run.stdout
        assert not (folder / "refused").exists()

    # The demo never writes over its recording, whichever of its files that is and however it's
    # reached. It refuses before it has written anything.
    recording = (folder / "heard" / "original.wav").read_bytes()
    ways = {
        "it's named": b"overwrite",
        "the input is a link": b"overwrite",
        "the folder is a link": b"overwrite",
        "the output is a link": b"overwrite",
        "the output is a link that leaves its folder": b"denied",  # Stet won't follow this one.
    }

    for name in sorted(os.listdir(folder / "heard")):
        for way, reason in ways.items():
            place = folder / f"{name} {way}"
            given, out = place / "out" / name, place / "out"
            out.mkdir(parents=True)
            if way.startswith("the output"):
                given = (place if "leaves" in way else out) / "speech.wav"
                (out / name).symlink_to(os.path.relpath(given, out))
            given.write_bytes(recording)
            if way.startswith("the input"):
                given = place / "speech.wav"
                given.symlink_to(out / name)
            if way.startswith("the folder"):
                out = place / "link"
                out.symlink_to(place / "out")

            before = os.listdir(out)
            run = subprocess.run([folder / "demo", given, "--out", out], capture_output=True)
            assert given.read_bytes() == recording, f"{name} is lost when {way}"
            assert run.returncode == 1 and reason in run.stderr and os.listdir(out) == before
