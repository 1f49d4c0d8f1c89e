"""The scripts' one way to write the input files and start the built program. It counts in shares."""
import os
import subprocess
from typing import NamedTuple

LOT = 100


class Block(NamedTuple):
    orders: dict  # each fund's shares, by its name
    fills: dict  # each fill's shares and price, by its name
    lot: int = LOT


def named_orders(shares):
    return {f"fund{at}": own for at, own in enumerate(shares)}


def named_fills(shares_and_prices):
    return {f"F{at}": fill for at, fill in enumerate(shares_and_prices)}


def write_csv(path, header, rows):
    with open(path, "w") as file:
        file.write(f"{header}\n")
        file.writelines(",".join(map(str, row)) + "\n" for row in rows)


def run(block, *options, scale=None, most_seconds=120):
    """Returns the finished process. `scale` has the rows of a file for --fees."""
    write_csv("orders.csv", "fund,shares", block.orders.items())
    write_csv("fills.csv", "fill,shares,price", ((name, *fill) for name, fill in block.fills.items()))
    command = [os.environ["PROGRAM"], "orders.csv", "fills.csv", "--lot", str(block.lot), *map(str, options)]
    if scale is not None:
        write_csv("fees.csv", "over,percent,plus", scale)
        command += ["--fees", "fees.csv"]
    return subprocess.run(command, capture_output=True, timeout=most_seconds)


def output(block, *options, **settings):
    """What a run prints, where it has to succeed."""
    process = run(block, *options, **settings)
    assert process.returncode == 0, f"exit code {process.returncode}: {process.stderr.decode()}"
    return process.stdout.decode()
