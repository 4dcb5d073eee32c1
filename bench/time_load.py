"""Solves each position of a folder in a run of its own, and prints the times and the peak memory.

usage: python3 bench/time_load.py FOLDER PROGRAM

It also prints a digest of every output and exit code, so that two builds can be compared.
"""
import hashlib
import pathlib
import statistics
import subprocess
import sys
import time

folder, program = sys.argv[1:]
digest, seconds = hashlib.sha256(), {}
for path in sorted(pathlib.Path(folder).iterdir()):
    start = time.perf_counter()
    run = subprocess.run([program, path], capture_output=True)
    seconds[path] = time.perf_counter() - start
    digest.update(run.stdout + run.stderr + bytes([run.returncode]))

# A child of this script would count Python's memory as its own, so time(1) measures it.
slowest = sorted(seconds, key=seconds.get)[-8:]
peak_kb = max(
    int(subprocess.run(["time", "-qf%M", program, path], capture_output=True).stderr)
    for path in slowest)

print(f"total {sum(seconds.values()):.2f} s, slowest {seconds[slowest[-1]]:.2f} s,",
      f"median {1000 * statistics.median(seconds.values()):.2f} ms, peak {peak_kb // 1024} MB,",
      f"digest {digest.hexdigest()[:12]}")
