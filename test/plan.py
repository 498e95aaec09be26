#!/usr/bin/env python3
"""Plans for ten parts in 346 districts that all differ, within the ten seconds that are allowed."""
import json
import os
import random
import subprocess
from decimal import Decimal
from pathlib import Path

DISTRICTS = 346
SECONDS = 10
example = Path(__file__).resolve().parent.parent / "example"

rules = json.loads((example / "rules.json").read_text(encoding="utf-8"))
scale = [grade["name"] for grade in rules["grades"]]
rng = random.Random(1)
rules["districts"] = [
    {
        "name": f"comuna {number}",
        "services": [
            {
                "name": f"service {service}",
                "collects": rng.sample(list(rules["materials"]), rng.randint(1, 6)),
                "to": {"stage": rng.choice(rules["stages"])["name"]},
            }
            for service in range(rng.randint(1, 3))
        ],
    }
    for number in range(DISTRICTS)
]
Path("rules.json").write_text(json.dumps(rules))


def assess(design, *options):
    Path("design.json").write_text(json.dumps(design, default=float))
    command = [os.environ["PROGRAM"], "rules.json", "design.json", "--json", *options]
    return json.loads(subprocess.check_output(command, timeout=SECONDS), parse_float=Decimal)


# Each trim has three changes on offer, and its attachment has one. The bottle is fixed, since in
# HDPE it would float clear of the PVC with a single change.
bottle = {"role": "body", "grams": 90, "size_mm": 60, "surface_cm2": 900, "fixed": True}
trim = {"role": "cap", "grams": 1, "size_mm": 60, "surface_cm2": 50, "optional": True}
parts = [{"name": "bottle", "material": "PET", **bottle}] + [
    {"name": f"trim {number}", "material": material, **trim}
    for number, material in enumerate(["paper"] * 6 + ["PVC"] * 3)
]
attachments = [{"part": part["name"], "to": "bottle", "method": "shrink fit"} for part in parts[1:]]

before = assess({"name": "bottle", "parts": parts, "attachments": attachments}, "--aim", "B")
plan = before["plan"]

# Any PVC spoils the PET. Most districts would discard a replacement, so leaving it out is best.
assert plan["changes"] == [{"leave_out": {"part": f"trim {n}"}} for n in (6, 7, 8)], plan["changes"]

after = assess(plan["design"])
assert after["grams"] == plan["grams"]
assert len(plan["districts"]) == DISTRICTS
for old, new, promised in zip(before["districts"], after["districts"], plan["districts"]):
    assert scale.index(new["grade"]) <= scale.index(old["grade"]), promised
    assert promised == {
        "district": new["district"],
        "from": old["grade"],
        "to": new["grade"],
        "recovered_grams": new["recovered_grams"],
    }, promised

assert plan["short"] == [new["district"] for new in after["districts"] if new["grade"] not in ("A", "B")]
