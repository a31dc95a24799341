#!/usr/bin/env python3
"""Runs the built program on a large generated factory, and makes the changes that it proposes with
another XML library. It checks the rules on the result, and compares both audits with its own."""
import collections
import copy
import itertools
import os
import random
import subprocess
import sys
import xml.etree.ElementTree as ET

SIDE = int(sys.argv[1]) if len(sys.argv) > 1 else 70
SIGNAL = ("radio", "arfcn", "pci")


def signal(element, prefix=""):
    return {name: element.get(prefix + name) for name in SIGNAL}


def make_factory():
    """Returns a grid of cells, with a station for each row and every kind of fault."""
    rng = random.Random(1)
    stations = [ET.Element("station", id=f"Gång {row}") for row in range(SIDE)]
    grid = {}
    for row, column in itertools.product(range(SIDE), repeat=2):
        grid[row, column] = ET.SubElement(
            stations[row], "cell", id=f"{row}-{column}", radio=rng.choice(["nr", "nr", "lte"]),
            arfcn=rng.choice(["1", "1", "2"]), pci=str(rng.randrange(12)),
            fixed=rng.choices(["false", "pci", "true"], [94, 4, 2])[0])
    for (row, column), cell in grid.items():
        for place in itertools.product(range(row - 1, row + 2), range(column - 1, column + 2)):
            other = grid.get(place)
            if other is not None and other is not cell and rng.random() < 0.95:
                entry = ET.SubElement(cell, "neighbor", signal(other), cell=other.get("id"))
                if rng.random() < 0.03:
                    entry.set("pci", str(rng.randrange(12)))
        if rng.random() < 0.02:
            unknown = "retired" if column % 2 else "unexported"
            ET.SubElement(cell, "neighbor", cell=unknown, radio="nr", arfcn="1", pci="3")
    return stations


def run(stations, *options):
    paths = [f"station-{number}.xml" for number in range(len(stations))]
    for path, station in zip(paths, stations):
        ET.ElementTree(station).write(path, encoding="ISO-8859-1")
    ran = subprocess.run(
        [os.environ["PROGRAM"], *options, *paths], stdout=subprocess.PIPE, encoding="utf-8")
    return ran.returncode, [section.splitlines()[1:] for section in ran.stdout.split("\n\n")]


def cells_of(stations):
    return {cell.get("id"): cell for station in stations for cell in station}


def apply(changes, stations):
    by_id = {station.get("id"): station for station in stations}
    for station in changes:
        for edits in station:
            cell = by_id[station.get("id")].find(f"cell[@id='{edits.get('id')}']")
            for edit in edits:
                if edit.tag == "set-pci":
                    assert cell.get("pci") == edit.get("old-pci")
                    cell.set("pci", edit.get("pci"))
                    continue
                if edit.tag in ("update-neighbor", "remove-neighbor"):
                    entry = cell.find(f"neighbor[@cell='{edit.get('cell')}']")
                    assert signal(entry) == signal(edit, "old-")
                    cell.remove(entry)
                if edit.tag in ("update-neighbor", "add-neighbor"):
                    ET.SubElement(cell, "neighbor", signal(edit), cell=edit.get("cell"))


def clashes(cells):
    """Returns the pairs of cells that broadcast the same signal in or around one cell."""
    around = {name: {name} for name in cells}
    for name, cell in cells.items():
        for other in (entry.get("cell") for entry in cell if entry.get("cell") in cells):
            around[name].add(other)
            around[other].add(name)
    signals = {name: signal(cell) for name, cell in cells.items()}
    return {(center, a, b) for center, names in around.items()
            for a, b in itertools.combinations(sorted(names), 2) if signals[a] == signals[b]}


def entries_of(cells):
    return {(name, entry.get("cell")): described(entry)
            for name, cell in cells.items() for entry in cell}


def described(element):
    return f"PCI {element.get('pci')} on {element.get('radio').upper()} {element.get('arfcn')}"


def expected_findings(cells):
    """Returns the line for each finding, worked out from README.md's definitions."""
    own = {name: described(cell) for name, cell in cells.items()}
    entries = entries_of(cells)
    known = collections.defaultdict(set)  # A cell and a signal, and its neighbors that have it.
    lines = set()
    for (name, other), listed in entries.items():
        known[name, listed].add(other)
        known[other, own[name]].add(name)
        start = f"{name} lists {other}"
        if other not in cells:
            lines.add(f"unknown: {start}, which is in no export")
            continue
        known[name, own[other]].add(other)
        if listed != own[other]:
            lines.add(f"outdated: {start} with {listed}, but it has {own[other]}")
        if (other, name) not in entries:
            lines.add(f"one-way: {start}, but {other} doesn't list {name}")

    def sharing(names, shared):
        *others, last = (n if own.get(n) == shared else f"{n} (as listed)" for n in sorted(names))
        return f"neighbors {', '.join(others)} and {last} share {shared}"

    for (name, shared), others in known.items():
        if len(others) > 1:
            lines.add(f"confusion: {name}'s {sharing(others, shared)}")
        if own.get(name) == shared:
            lines.update(f"collision: {sharing([name, other], shared)}" for other in others)
    return lines


def check_reported(cells, findings):
    assert sorted(findings) == sorted(f"  {line}" for line in expected_findings(cells))
    groups = {}
    for line in findings:
        kind, center, *words = line.replace(",", "").split()
        if kind == "confusion:":
            groups.setdefault(center.removesuffix("'s"), []).append(set(words))
    for center, a, b in clashes(cells):
        assert center in (a, b) or any({a, b} <= words for words in groups[center])


def check_lists(before, after, removed, reasons):
    """Checks that each list that isn't fixed has its neighbors and no other cells. An entry is up
    to date unless that would clash, and then it's as it was and the report ends with the reason."""
    was, now = entries_of(before), entries_of(after)
    known = collections.defaultdict(set)  # A cell and a signal, and who has it in or around there.
    for (name, other), listed in now.items():
        known[name, listed].add(other)
        for center, near in itertools.product({name, other} & after.keys(), repeat=2):
            known[center, described(after[near])].add(near)

    wanted, left_out = {}, {}
    for (name, other), listed in was.items():
        if other in after:
            for link in (name, other), (other, name):
                right = described(after[link[1]])
                if known[link[0], right] == {link[1]} or was.get(link) == right:
                    wanted[link] = right
                elif link in was:
                    wanted[link] = was[link]
                    left_out[link] = "keeps its outdated entry for {}, because the right one"
                else:
                    left_out[link] = "gets no entry for {}, because it"
        elif other not in removed:
            wanted[name, other] = listed
            assert signal(after[name]) == signal(before[name])

    def unfixed(entries):
        return {link: value for link, value in entries.items()
                if before[link[0]].get("fixed") != "true"}

    assert unfixed(now) == unfixed(wanted)
    lines = [f"  {name} {reason.format(other)} would clash"
             for (name, other), reason in sorted(unfixed(left_out).items())]
    assert lines and reasons[-len(lines):] == lines
    assert not any(line.endswith("would clash") for line in reasons[:-len(lines)])


def check_rules(before, after):
    assert clashes(after) < clashes(before)
    moved = {name for name in before if signal(before[name]) != signal(after[name])}
    for name, cell in after.items():
        assert cell.get("fixed") == "false" or name not in moved
        assert cell.get("fixed") != "true" or ET.tostring(cell) == ET.tostring(before[name])
        for entry in cell:
            if entry.get("cell") in moved:
                assert signal(entry) == signal(after[entry.get("cell")])


factory = make_factory()
for path, options, removed in [
        ("kept.xml", [], set()),
        ("retired.xml", ["--retire", "retired"], {"retired"}),
        ("removed.xml", ["--remove-unknown"], {"retired", "unexported"})]:
    code, (findings, proposed, remaining, reasons) = run(factory, "--propose", path, *options)
    assert code == 3
    check_reported(cells_of(factory), findings)
    assert len({line.split()[0] for line in findings}) == 5
    changed = copy.deepcopy(factory)
    changes = ET.parse(path).getroot()
    assert len(changes.findall("station/cell/*")) == len(proposed)
    apply(changes, changed)
    check_rules(cells_of(factory), cells_of(changed))
    check_lists(cells_of(factory), cells_of(changed), removed, reasons)
    check_reported(cells_of(changed), remaining)
    assert run(changed) == (1, [remaining])
