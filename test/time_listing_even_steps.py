#!/usr/bin/env python3
"""Checks that listing the orders by size doesn't slow down two large blocks, of 1,000 funds and of
500, whose orders rise in even steps. README.md gives their times."""
from helpers.timing import check_listings

if __name__ == "__main__":
    few_fills = [(2_502_500, 500 + at / 2) for at in range(20)]
    for report in check_listings(range(100, 100_001, 100), few_fills):
        assert "Now          0.2505\n" in report

    many_fills = [(1200, 500 + at * 21 // 20_000 / 2) for at in range(20_000)]
    for report in check_listings(range(200, 100_001, 200), many_fills):
        assert "Now          0.0007\n" in report
