"""Writes a backlog of 66 declarations, to time the program on.

    python3 bench/backlog.py FOLDER [SEED]
    cd FOLDER && time xargs -L 1 PROGRAM < arguments > /dev/null

Each line of FOLDER/arguments has a file of candidate lines, and the declaration to look for in it.
"""
import pathlib
import random
import sys

KINDS = ["many-prices", "one-price", "round-packs"]


def unit_price(rng):
    """In hundredths of a cent."""
    return rng.randint(1_000, 200_000)


def candidate_lines(rng, kind, count):
    """Returns the units and the cents of each line."""
    file_price = unit_price(rng)
    lines = []
    for _ in range(count):
        units = 50 * rng.randint(1, 40) if kind == "round-packs" else rng.randint(1, 5_000)
        price = unit_price(rng) if kind == "many-prices" else file_price
        lines.append((units, (units * price + 50) // 100))
    return lines


def money(cents):
    return f"{cents // 100}.{cents % 100:02}"


def main():
    folder = pathlib.Path(sys.argv[1])
    rng = random.Random(int(sys.argv[2]) if len(sys.argv) > 2 else 1)
    folder.mkdir(parents=True, exist_ok=True)
    arguments = []
    for number, count in enumerate([40] * 60 + [48] * 6):
        kind = KINDS[number % 3]
        lines = candidate_lines(rng, kind, count)
        name = f"{count}-{kind}-{number:02}.csv"
        rows = [
            f"F-{1000 + i // 4},{i % 4 + 1},{units},{money(cents)}\n"
            for i, (units, cents) in enumerate(lines)
        ]
        (folder / name).write_text("invoice,line,quantity,value\n" + "".join(rows))

        units, cents = map(sum, zip(*rng.sample(lines, rng.randint(3, count // 2))))
        arguments.append(f"{name} -q {units} -v {money(cents + number % 2)}\n")
    (folder / "arguments").write_text("".join(arguments))


if __name__ == "__main__":
    main()
