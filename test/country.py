#!/usr/bin/env python3
"""Runs the built program on every comuna in Chile, with a package of many parts."""
import json
import os
import subprocess
import sys
from decimal import ROUND_HALF_UP, Decimal
from pathlib import Path

DISTRICTS = 346
BOTTLES = int(sys.argv[1]) if len(sys.argv) > 1 else 12
NAME_FIELDS = ("name", "covers", "part", "to")
example = Path(__file__).resolve().parent.parent / "example"

rules = json.loads((example / "rules.json").read_text(encoding="utf-8"))
kinds = rules["districts"]
rules["districts"] = [
    {**kinds[number % len(kinds)], "name": f"comuna {number}"} for number in range(DISTRICTS)
]

bottle = json.loads((example / "bottle.json").read_text(encoding="utf-8"))
pack = {"name": "multipack", "parts": [], "attachments": []}
for number in range(BOTTLES):
    for section in ("parts", "attachments"):
        for item in bottle[section]:
            names = {key: f"{item[key]} {number}" for key in NAME_FIELDS if key in item}
            pack[section].append({**item, **names})

# Only the first bottle keeps its hot melt, and its label spoils the PET of the whole pack.
for part in pack["parts"]:
    if part["role"] == "glue" and part["name"] != "glue 0":
        part["material"] = "wash-off glue"

Path("rules.json").write_text(json.dumps(rules))
Path("pack.json").write_text(json.dumps(pack))
printed = subprocess.check_output([os.environ["PROGRAM"], "rules.json", "pack.json", "--json"])
assessment = json.loads(printed, parse_float=Decimal)

assert assessment["grams"] == Decimal("31.4") * BOTTLES
assert len(assessment["districts"]) == DISTRICTS
for number, district in enumerate(assessment["districts"]):
    caps = Decimal("2.2") * BOTTLES if number % len(kinds) == 0 else 0
    assert district["recovered_grams"] == caps, district["district"]
    assert district["discarded_grams"] == assessment["grams"] - caps, district["district"]

worst = assessment["districts"][0]["responsible"][:2]
assert [found["part"] for found in worst] == ["label 0", "glue 0"], worst

# A new label or glue recovers the same weight. A new bottle only takes the label elsewhere.
changes = [found["change"]["material"] for found in assessment["substitutions"]]
assert [(change["part"], change["material"]) for change in changes] == [
    ("label 0", "PP"),
    ("glue 0", "wash-off glue"),
    ("bottle 0", "HDPE"),
], changes

# With populations, all of that stays as it is, and the country is summed up too.
for number, district in enumerate(rules["districts"]):
    district["population"] = 100_000_000 - number
Path("rules.json").write_text(json.dumps(rules))
printed = subprocess.check_output([os.environ["PROGRAM"], "rules.json", "pack.json", "--json"])
populated = json.loads(printed, parse_float=Decimal)
country = populated.pop("country")
assert populated == assessment

people = [district["population"] for district in rules["districts"]]
assert country["population"] == sum(people)
for field in ("recovered_grams", "discarded_grams"):
    weighted = sum(found[field] * count for found, count in zip(assessment["districts"], people))
    assert country[field] == (weighted / sum(people)).quantize(Decimal("0.001"), ROUND_HALF_UP), field

assert country["grades"] == [{"grade": grade, "districts": 0, "population": 0} for grade in "ABC"] + [
    {"grade": "F", "districts": DISTRICTS, "population": sum(people)}
], country["grades"]
