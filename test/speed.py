#!/usr/bin/env python3
"""Times the built program on blocks of thousands of funds, which are too many for audit.py."""
import os
import subprocess


def run(orders, fills):
    """Returns the report. An order is a number of lots, and a fill is its lots and its price."""
    with open("orders.csv", "w") as file:
        file.write("fund,shares\n")
        file.writelines(f"fund{at},{lots * 100}\n" for at, lots in enumerate(orders))
    with open("fills.csv", "w") as file:
        file.write("fill,shares,price\n")
        file.writelines(f"F{at},{lots * 100},{price}\n" for at, (lots, price) in enumerate(fills))

    command = [os.environ["PROGRAM"], "orders.csv", "fills.csv"]
    return subprocess.run(command, check=True, stdout=subprocess.PIPE, text=True, timeout=60).stdout


def check_many_equal_funds():
    """Half of the funds tie for the best average and half for the worst, and nothing can help."""
    report = run([3] * 5000, [(7500, 500), (7500, 501)])
    assert "In rotation  0.3333\nNow          0.3333\n" in report


if __name__ == "__main__":
    check_many_equal_funds()
