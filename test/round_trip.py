#!/usr/bin/env python3
"""Runs the built program on a large generated factory, makes the changes that it proposes with
another XML library, checks the rules on the result, and audits the edited exports."""
import copy
import itertools
import os
import random
import subprocess
import sys
import xml.etree.ElementTree as ET

SIDE = int(sys.argv[1]) if len(sys.argv) > 1 else 70
SIGNAL = ("radio", "arfcn", "pci")


def signal(element, prefix=""):
    return {name: element.get(prefix + name) for name in SIGNAL}


def make_factory():
    """Returns a grid of cells, with a station for each row and every kind of fault."""
    rng = random.Random(1)
    stations = [ET.Element("station", id=f"Gång {row}") for row in range(SIDE)]
    grid = {}
    for row, column in itertools.product(range(SIDE), repeat=2):
        grid[row, column] = ET.SubElement(
            stations[row], "cell", id=f"{row}-{column}", radio=rng.choice(["nr", "nr", "lte"]),
            arfcn=rng.choice(["1", "1", "2"]), pci=str(rng.randrange(12)),
            fixed=rng.choices(["false", "pci", "true"], [94, 4, 2])[0])
    for (row, column), cell in grid.items():
        for place in itertools.product(range(row - 1, row + 2), range(column - 1, column + 2)):
            other = grid.get(place)
            if other is not None and other is not cell and rng.random() < 0.95:
                entry = ET.SubElement(cell, "neighbor", signal(other), cell=other.get("id"))
                if rng.random() < 0.03:
                    entry.set("pci", str(rng.randrange(12)))
        if rng.random() < 0.02:
            ET.SubElement(cell, "neighbor", cell="retired", radio="nr", arfcn="1", pci="3")
    return stations


def run(stations, *options):
    paths = [f"station-{number}.xml" for number in range(len(stations))]
    for path, station in zip(paths, stations):
        ET.ElementTree(station).write(path, encoding="ISO-8859-1")
    ran = subprocess.run(
        [os.environ["PROGRAM"], *options, *paths], stdout=subprocess.PIPE, encoding="utf-8")
    return ran.returncode, [section.splitlines()[1:] for section in ran.stdout.split("\n\n")]


def cells_of(stations):
    return {cell.get("id"): cell for station in stations for cell in station}


def apply(changes, stations):
    by_id = {station.get("id"): station for station in stations}
    for station in changes:
        for edits in station:
            cell = by_id[station.get("id")].find(f"cell[@id='{edits.get('id')}']")
            for edit in edits:
                if edit.tag == "set-pci":
                    assert cell.get("pci") == edit.get("old-pci")
                    cell.set("pci", edit.get("pci"))
                    continue
                if edit.tag in ("update-neighbor", "remove-neighbor"):
                    entry = cell.find(f"neighbor[@cell='{edit.get('cell')}']")
                    assert signal(entry) == signal(edit, "old-")
                    cell.remove(entry)
                if edit.tag in ("update-neighbor", "add-neighbor"):
                    ET.SubElement(cell, "neighbor", signal(edit), cell=edit.get("cell"))


def clashes(cells):
    """Returns the pairs of cells that broadcast the same signal in or around one cell."""
    around = {name: {name} for name in cells}
    for name, cell in cells.items():
        for other in (entry.get("cell") for entry in cell if entry.get("cell") in cells):
            around[name].add(other)
            around[other].add(name)
    signals = {name: signal(cell) for name, cell in cells.items()}
    return {(center, a, b) for center, names in around.items()
            for a, b in itertools.combinations(sorted(names), 2) if signals[a] == signals[b]}


def check_reported(cells, findings):
    groups = {}
    for line in findings:
        kind, center, *words = line.replace(",", "").split()
        if kind == "confusion:":
            groups.setdefault(center.removesuffix("'s"), []).append(set(words))
    for center, a, b in clashes(cells):
        assert center in (a, b) or any({a, b} <= words for words in groups[center])


def check_rules(before, after):
    assert clashes(after) < clashes(before)
    moved = {name for name in before if signal(before[name]) != signal(after[name])}
    for name, cell in after.items():
        assert cell.get("fixed") == "false" or name not in moved
        assert cell.get("fixed") != "true" or ET.tostring(cell) == ET.tostring(before[name])
        for entry in cell:
            if entry.get("cell") in moved:
                assert signal(entry) == signal(after[entry.get("cell")])


factory = make_factory()
for path, options in [("kept.xml", []), ("removed.xml", ["--remove-unknown"])]:
    code, (findings, _, remaining, _) = run(factory, "--propose", path, *options)
    assert code == 3
    check_reported(cells_of(factory), findings)
    changed = copy.deepcopy(factory)
    apply(ET.parse(path).getroot(), changed)
    check_rules(cells_of(factory), cells_of(changed))
    assert run(changed) == (1, [remaining])
