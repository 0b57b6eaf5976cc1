#!/usr/bin/env python3
"""Runs the built program on 5,000 hotels in one peer group over ten years.

The restatement reverses every ranking, and each hotel changes hands every summer. It's then undone
and made again. Last, the plan gives notice.
"""
import json
import os
import re
import subprocess
from collections import Counter

HOTELS = 5000
YEARS = range(2017, 2027)


def write_csv(name, header, rows):
    with open(name, "w") as file:
        file.write(header + "\n")
        file.writelines(",".join(map(str, row)) + "\n" for row in rows)


def write_results(name, profit_of):
    rows = ((y, f"H{h}", "all", profit_of(h), 1000, 8) for y in YEARS for h in range(HOTELS))
    write_csv(name, "year,hotel,peer_group,profit,budget,guest_score", rows)


write_results("original.csv", lambda hotel: 1000 + hotel)
write_results("restated.csv", lambda hotel: 1000 + HOTELS - hotel)
write_csv(
    "tenures.csv",
    "manager,hotel,from,to,target_bonus",
    (
        (f"M{h}-{y % 2}", f"H{h}", f"{y}-07-01", f"{y + 1}-06-30", 10000)
        for y in range(YEARS[0] - 1, YEARS[-1] + 1)
        for h in range(HOTELS)
    ),
)
with open("plan.json", "w") as file:
    json.dump(
        {
            "first_year": YEARS[0],
            "terms": {
                "profit_bands": [{"from_percent_of_budget": 100, "pays": 40}],
                "guest_bands": [],
                "rank_by": "profit",
                "rank_bands": [{"down_to_rank": HOTELS // 2, "pays": 60}],
            },
            "schedule": [
                {"months_after_year_end": 3, "percent": 60},
                {"months_after_year_end": 15, "percent": 40},
            ],
            "reclaim_within_months": 36,
            "protected": [f"M{h}-0" for h in range(HOTELS)],
        },
        file,
    )

files = ["plan.json", "original.csv", "restated.csv", "tenures.csv"]
command = [os.environ["PROGRAM"], *files, "--on", "2027-01-08"]
output = subprocess.check_output(command, text=True)

# The bottom half rises and the top half falls. Only two hotels would have stayed in the top half if
# their peers hadn't been corrected, so only their protected managers keep their awards.
headlines = re.findall(r"^(M\S+)(?: \(protected\))?: (\w+)", output, re.MULTILINE)
directions = Counter(direction for _, direction in headlines)
assert directions == {"up": HOTELS, "down": HOTELS - 2, "unchanged": 2}, directions
assert [name for name, direction in headlines if direction == "unchanged"] == ["M2500-0", "M2501-0"]
assert output.count("in cash to repay") == HOTELS - 2

# Undoing it put every award back, so each manager now falls or rises as they did at first.
again = [os.environ["PROGRAM"], *files, "--on", "2027-01-10"]
again += ["--earlier", "original.csv", "--earlier-on", "2027-01-09"]
again += ["--earlier", "restated.csv", "--earlier-on", "2027-01-08"]
output = subprocess.check_output(again, text=True)
assert output.count("\n  Since the restatement of 2027-01-09\n") == 2 * HOTELS
later = re.findall(r"^(M\S+)(?: \(protected\))?: (\w+)", output, re.MULTILINE)
assert later == headlines, [pair for pair in zip(later, headlines) if pair[0] != pair[1]][:9]

# Statements that didn't reach a full disk mustn't pass for a whole run.
if os.path.exists("/dev/full"):
    with open("/dev/full", "w") as full:
        lost = subprocess.run(command, stdout=full, stderr=subprocess.PIPE, text=True)
    assert lost.returncode == 3 and "the output is incomplete" in lost.stderr, lost

# If rank pays little, the portions due in 2028 cover each fall, so none due in March 2027 is cut.
with open("plan.json") as file:
    plan = json.load(file)
plan["notice_days"] = 365
plan["terms"]["rank_bands"][0]["pays"] = 1
with open("plan.json", "w") as file:
    json.dump(plan, file)
output = subprocess.check_output(command, text=True)
assert output.count("Spared for short notice") == HOTELS - 2
cuts = re.findall(r" 2027-03-31 +\S+ +\S+ +(\S+) +\S+$", output, re.MULTILINE)
assert set(cuts) == {"0.00"}, Counter(cuts)

# Undoing that gave most of it back as back pay, so what's left for 2028 can't cover the same fall
# again. It's emptied, and just that much is spared.
output = subprocess.check_output(again, text=True)
emptied = re.findall(r" 2028-03-31 +(\S+) +0\.00 +\1 +0\.00$", output, re.MULTILINE)
assert len(emptied) == HOTELS - 2
assert re.findall(r"Spared for short notice: (\S+), taken", output) == emptied
assert "cash to repay" not in output and "written off" not in output
