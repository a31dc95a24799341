#!/usr/bin/env python3
"""Runs the built program on a ring of a thousand cells with six neighbors each, stale entries and
too small a pool. It checks the time that takes, and the plan's rules on the change file."""
import os
import random
import resource
import subprocess
import sys
import xml.etree.ElementTree as ET

CELLS = int(sys.argv[1]) if len(sys.argv) > 1 else 1000
POOL = range(8)
FREQUENCY = {"radio": "nr", "arfcn": "1"}

rng = random.Random(1)
names = [f"C{number:05}" for number in range(CELLS)]
pcis = dict.fromkeys(names, 0)
lists = {name: {names[(number + step) % CELLS]: rng.choice(POOL) for step in (-3, -2, -1, 1, 2, 3)}
         for number, name in enumerate(names)}

station = ET.Element("station", id="Hall")
for name in names:
    cell = ET.SubElement(station, "cell", FREQUENCY, id=name, pci=str(pcis[name]))
    for other, pci in lists[name].items():
        ET.SubElement(cell, "neighbor", FREQUENCY, cell=other, pci=str(pci))
ET.ElementTree(station).write("hall.xml")
plan = ET.Element("plan")
ET.SubElement(plan, "pool", {**FREQUENCY, "from": str(POOL[0]), "to": str(POOL[-1])})
ET.ElementTree(plan).write("plan.xml")

ran = subprocess.run(
    [os.environ["PROGRAM"], "--plan", "plan.xml", "--propose", "changes.xml", "hall.xml"],
    stdout=subprocess.PIPE, encoding="utf-8")
assert ran.returncode == 3
seconds = resource.getrusage(resource.RUSAGE_CHILDREN).ru_utime
assert seconds < 5, f"it took {seconds} s of processor time"

moved, updated = [], []
for cell in ET.parse("changes.xml").findall("station/cell"):
    name = cell.get("id")
    for edit in cell:
        if edit.tag == "set-pci":
            pcis[name] = int(edit.get("pci"))
            moved.append(name)
        else:
            assert edit.tag == "update-neighbor"
            lists[name][edit.get("cell")] = int(edit.get("pci"))
            updated.append((name, edit.get("cell")))


def pcis_of_others(center, name):
    """Returns the PCIs in and around one cell, really or as listed, leaving out those of `name`."""
    return ({pcis[other] for other in [center, *lists[center]] if other != name}
            | {pci for other, pci in lists[center].items() if other != name})


taken = {name: set().union(*(pcis_of_others(center, name) for center in [name, *lists[name]]))
         for name in names}
stuck = [name for name in names if pcis[name] in taken[name]]
assert moved and stuck
for name in moved:
    assert pcis[name] in POOL and pcis[name] not in taken[name]
    assert all(lists[other][name] == pcis[name] for other in lists[name])
for name, other in updated:
    assert lists[name][other] == pcis[other] and pcis[other] not in pcis_of_others(name, other)
assert all(taken[name].issuperset(POOL) for name in stuck)
assert [line for line in ran.stdout.splitlines() if "keeps its PCI" in line] == [
    f"  {name} keeps its PCI, because its pools have no free one" for name in stuck]
