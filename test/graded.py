#!/usr/bin/env python3
"""Times 1,000 funds and 500, whose orders rise in even steps, however they're listed."""
from listings import check_listings

for report in check_listings(range(1, 1001), [(25_025, 500 + at / 2) for at in range(20)]):
    assert "Now          0.2505\n" in report
for report in check_listings(range(2, 1001, 2), [(12, 500 + at * 21 // 20_000 / 2) for at in range(20_000)]):
    assert "Now          0.0007\n" in report
