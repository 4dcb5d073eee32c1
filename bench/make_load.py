"""Writes the load that the solver was tuned on, which stands for a club's collection.

It has 260 positions from the middle of games of five in a row, on boards of 15 by 15 or 19 by 19,
and 40 scattered ones of six in a row on 26 by 26. All have some holes and neutral stones. Most are
solved at once, and the hardest take millions of moves or the whole default budget.

usage: python3 bench/make_load.py FOLDER [SEED]
"""
import pathlib
import random
import sys

STEPS = [(0, 1), (1, 0), (1, 1), (1, -1)]

# What a move is worth for each run of five that it's in, by the stones that are there already.
OWN_WORTH = [1, 6, 30, 150, 100_000]
BLOCK_WORTH = [0, 5, 28, 400, 20_000]


def worth(grid, row, column, player):
    side, total = len(grid), 0
    for down, across in STEPS:
        for first in range(-4, 1):
            squares = [(row + k * down, column + k * across) for k in range(first, first + 5)]
            if not all(0 <= r < side and 0 <= c < side for r, c in squares):
                continue
            run = [grid[r][c] for r, c in squares]
            stones = 5 - run.count(".")
            own, neutral = run.count(player), run.count("*")
            if "#" in run:
                continue
            if own + neutral == stones:
                total += OWN_WORTH[stones]
            if own == 0:
                total += BLOCK_WORTH[stones]
    return total


def played_game(rng):
    """Two players who look one move ahead, and stop in the middle of the game."""
    side, stones = rng.choice([15, 19]), rng.randint(10, 90)
    while True:
        grid = [["."] * side for _ in range(side)]
        for symbol in "#" * rng.randint(1, 5) + "*" * rng.randint(1, 4):
            grid[rng.randrange(side)][rng.randrange(side)] = symbol
        near = {(side // 2 + r, side // 2 + c) for r in (-1, 0, 1) for c in (-1, 0, 1)}
        for turn in range(stones):
            player = "XO"[turn % 2]
            empty = [(r, c) for r, c in sorted(near) if grid[r][c] == "."]
            best, row, column = max(
                (worth(grid, r, c, player) * rng.uniform(0.6, 1), r, c) for r, c in empty)
            if best >= 0.6 * OWN_WORTH[4]:
                break  # The game would end, so start another.
            grid[row][column] = player
            near |= {(r, c)
                     for r in range(max(row - 2, 0), min(row + 3, side))
                     for c in range(max(column - 2, 0), min(column + 3, side))}
        else:
            return 5, "XO"[stones % 2], grid


def has_six(grid):
    return any(
        all(0 <= r + k * down < 26 and 0 <= c + k * across < 26
            and grid[r + k * down][c + k * across] in (player, "*") for k in range(6))
        for player in "XO" for r in range(26) for c in range(26) for down, across in STEPS)


def scattered(rng):
    while True:
        grid = [["."] * 26 for _ in range(26)]
        for _ in range(rng.randint(110, 170)):
            grid[rng.randrange(26)][rng.randrange(26)] = rng.choice("X" * 8 + "O" * 8 + "##*")
        if not has_six(grid):
            return 6, "X", grid


folder = pathlib.Path(sys.argv[1])
folder.mkdir(parents=True, exist_ok=True)
rng = random.Random(int(sys.argv[2]) if len(sys.argv) > 2 else 1)
for kind, make, count in [("played", played_game, 260), ("large", scattered, 40)]:
    for number in range(count):
        length, turn, grid = make(rng)
        rows = "".join(" ".join(row) + "\n" for row in grid)
        (folder / f"{kind}{number:03}.txt").write_text(f"length: {length}\nturn: {turn}\n{rows}")
