import ./audit { audit }
import ./model
import ./network { Cell }
import ./radio { Signal }
import ./sketch { DrawnHub, DrawnNetwork, DrawnPlan, nr, sketch }

test "a clash that comes from a stale entry needs no new PCI" {
  expect repair(sketch("a=1 b=2 c=3 a-b a>c=2")) == sketch("a=1 b=2 c=3 a-b a-c")
}

test "the cell that ends the most clashes is the one that moves" {
  links = "a-x x-z z-y y-b"
  expect repair(sketch("a=0 b=0 z=0 x=1 y=2 {links}")) == sketch("a=0 b=0 z=3 x=1 y=2 {links}")
}

test "of two cells in one clash, the one with fewer neighbors moves" {
  expect repair(sketch("a=0 b=0 c=1 a-b a-c")) == sketch("a=0 b=2 c=1 a-b a-c")
}

test "a PCI counts as used once a cell gets it, and as unused once one gives it up" {
  expect repair(sketch("a=0 b=0 c=0 d=0 a-b c-d")) == sketch("a=1 b=0 c=2 d=0 a-b c-d")
  (kept, links) = ("hub=1! far=9 z=5", "a>hub hub>far=0 far>hub y-z")
  expect repair(sketch("a=0 y=5 {kept} {links}")) == sketch("a=2 y=0 {kept} {links}")
}

test "a cell that's in no export is on the air, so its PCI isn't handed out as unused" {
  // If a is right about x, then giving c PCI 0 would confuse b.
  links = "a>x=0 b>x=7 b-c"
  expect repair(sketch("a=5 b=6 c=6 {links}")) == sketch("a=5 b=6 c=1 {links}")
}

test "a cell whose PCI is fixed has its neighbor moved, and its entry updated" {
  expect repair(sketch("a=0* b=0 a-b")) == sketch("a=0* b=1 a-b")
}

test "a clash stays if ending it would change a fixed cell" {
  network = sketch(each("a=0! b=0 a-b", "a=0* b=0* a-b", "a=0! b=1 c=1 a-b a-c"))
  expect repair(network) == network
}

test "cells next to an unknown cell move only if it's removed" {
  network = sketch("a=0 b=0 a-b a>gone=7 b>gone=7")
  expect repair(network) == network
  expect repair(network, :all_unknown) == sketch("a=1 b=0 a-b")
}

test "every entry for a retired cell goes, whatever it gives, and other unknown entries stay" {
  kept = "a=0 b=1 c=2 a-b b>lost=7"
  var before = sketch("{kept} a>gone=7 b>gone=8")
  before.put_entry(Link { from: "c", to: "gone" }, Signal { radio: :lte, arfcn: 2, pci: 9 })
  expect repair(before, :retired(Set.of(["gone"]))) == sketch(kept)
}

test "an entry for a retired cell stops no move, holds no PCI and blocks no repair" {
  (before, after) = each(
    ("a=0 b=0* a-b a>gone=7", "a=1 b=0* a-b"),
    ("a=0 b=0* a-b b>gone=1", "a=1 b=0* a-b"),
    ("a=0 b=0* far=9 a-b far>gone=1", "a=1 b=0* far=9 a-b"),
    ("h=1 b=5* h>gone=5 b>h", "h=1 b=5* h-b"),
    ("a=0 b=0 a>gone=7 b>gone=7", "a=0 b=0"),
  )
  expect repair(sketch(before), :retired(Set.of(["gone"]))) == sketch(after)
}

test "a fixed list keeps its entry for a retired cell, and that entry still holds its PCI" {
  links = "a-b a>k k>gone=1"
  expect repair(sketch("a=0 b=0* k=9! {links} a>gone=1"), :retired(Set.of(["gone"])))
    == sketch("a=2 b=0* k=9! {links}")
}

test "an exported or outside cell loses no entry, even if it's named as retired" {
  network = sketch("a=0 b=1 m=2^ a-b a>m")
  expect repair(network, :retired(Set.of(["b", "m"]))) == network
}

test "a repair goes on as if the entries for retired cells had never been there" (
  drawn: DrawnNetwork,
  hub: DrawnHub,
  plan: DrawnPlan,
  remove_unknown: Bool,
) {
  retired = Set.of(each("gone", "lost", "gone lost").words().map(name => "{name}"))
  for before in [drawn.build(), drawn.build(plan), hub.build(), hub.build(plan)] {
    expect repair(before, Removal(remove_unknown, retired.keys()))
      == repair(model.without_retired(before, retired), Removal(remove_unknown))
  }
}

test "an entry for an outside cell is repaired, never removed, and stops no move" {
  expect repair(sketch("a=1 m=1^ a>m=7"), each(no_removal, :all_unknown)) == sketch("a=0 m=1^ a>m")
}

test "an entry for an outside cell stays outdated if the right one would clash" {
  network = sketch(each("a=1* m=1^ a>m=7", "a=0 m=1^ n=1^ a>m=7 a>n"))
  expect repair(network) == network
}

test "off-plan cells move after the clashing ones, and those with fewer neighbors first" {
  expect repair(sketch("a=0 b=0 m=9^ y=1 z=1* a>m y-z 1..4"))
    == sketch("a=4 b=3 m=9^ y=2 z=1* a>m y-z 1..4")
}

test "remainders go by the moves made so far" {
  expect repair(sketch("a=98 b=97 a-b 0..0 3..4")) == sketch("a=0 b=4 a-b 0..0 3..4")
}

test "an off-plan cell has the same obstacles as a clashing one" {
  network = sketch("{each("a=0*", "a=0!", "a=0 b=1! a-b", "a=0 a>gone=7")} 1..4")
  expect repair(network) == network
}

test "no list is repaired into a clash for a cell whose pool is full" {
  network = sketch("h=1 a=2* b=2 h-a b>h {each("", "h>b=9")} 1..2")
  expect repair(network) == network
}

test "a chain of cells that each lose their only PCI is left alone, however many attempts it takes" {
  // c0 has no free PCI. So the entry for it stays, and holds the one that c1 needs, and so on.
  length = each(3, hopeful_attempts, hopeful_attempts + 5)
  var chain = "0..1 m0=0^ m1=1^ c0=100 c0>m0"
  for at in 0..length {
    (next, wanted) = (at + 1, (at + 1) % 2)
    chain.add(" h{at}=9* twin{at}={100 + at}^ h{at}>twin{at} h{at}>c{at}={wanted} c{at}>h{at}")
    chain.add(" c{at}>m{wanted} c{next}={100 + next} c{next}>m{1 - wanted} h{at}-c{next}")
  }

  expect repair(sketch("{chain} h=9* a=0* b=0 h-a b>h")) == sketch("{chain} h=9* a=0* b=1 h-a h-b")
}

test "a cell with no free PCI gets the one that a later cell gives up" {
  // Around a, every PCI is taken. z holds 2, and gives it up because of y.
  var network = sketch("a=0 hub=0! m=1* z=2 y=2* a>hub a-m m-z z-y")
  for pci in 3..=1007 {
    network.put_entry(Link { from: "hub", to: "gone{pci}" }, nr(pci))
  }

  after = repair(network)
  expect after.signal("z") == nr(3) and after.signal("a") == nr(2)
}

test "an entry that a new PCI puts right causes no move, and holds no PCI" {
  expect repair(sketch("h=1 a=5* b=5 c=9 h-a h>b=9 b>h h-c"))
    == sketch("h=1 a=5* b=0 c=9 h-a h-b h-c")
  expect repair(sketch("h=1 a=5 b=5* h-a h>b=0 b>h")) == sketch("h=1 a=0 b=5* h-a h-b")
}

// Adds a fixed cell, `full`, around which every PCI is taken except `free`.
fn crowded(text: Str, free: Int? = none) -> Network {
  var network = sketch("full=1007! {text}")
  for pci in 0..1007 {
    if pci != free {
      network.put_entry(Link { from: "full", to: "gone{pci}" }, nr(pci))
    }
  }

  network
}

test "the entry for a cell that finds no free PCI stays, and no cell gets or keeps its PCI" {
  links = "b>full h-a h>b=0 b>h h-c h-d"
  expect repair(crowded("h=1* a=5* b=5 c={each(0, 3)} d=3* {links}"))
    == crowded("h=1* a=5* b=5 c=2 d=3* {links}")
}

test "a repair that was left out is made after all, if a later move makes room" {
  // a can only move to 9. c gives that up once the entry for a has to stay.
  before = crowded("h=1* a=5 b=5* c=9 a>full h>a=9 h>b=8 a>h b>h h-c", free: 9)
  expect repair(before) == crowded("h=1* a=9 b=5* c=0 a>full h-a h-b h-c", free: 9)
}

test "by the model, a repair adds no clash, and leaves nothing more to repair" (
  drawn: DrawnNetwork,
  remove_unknown: Bool,
) {
  before = drawn.build()
  after = repair(before, Removal(remove_unknown))
  expect model.mix_ups(before).has_all(model.mix_ups(after))
  expect repair(after, Removal(remove_unknown)) == after
  if audit(before).count() == 0 { expect after == before }
}

fn expect_just_the_safe_repairs(before: Network, after: Network) {
  expect not model.has_clashing_edit(before, after)
  expect after.cells.all((id, _) => not model.can_repair_more(after, id))
}

test "by the model, no entry that's added or updated is in a clash, and no more could be" (
  drawn: DrawnNetwork,
  remove_unknown: Bool,
) {
  before = drawn.build()
  expect_just_the_safe_repairs(before, repair(before, Removal(remove_unknown)))
}

test "the same holds in a list whose repairs depend on one another" (
  drawn: DrawnHub,
  remove_unknown: Bool,
) {
  before = drawn.build()
  after = repair(before, Removal(remove_unknown))
  expect_just_the_safe_repairs(before, after)
  expect model.mix_ups(before).has_all(model.mix_ups(after))
}

test "the same holds with a plan, and cells move only with cause and into its pools" (
  drawn: DrawnNetwork,
  hub: DrawnHub,
  plan: DrawnPlan,
  remove_unknown: Bool,
) {
  for before in [drawn.build(plan), hub.build(plan)] {
    after = repair(before, Removal(remove_unknown))
    expect_just_the_safe_repairs(before, after)
    expect model.mix_ups(before).has_all(model.mix_ups(after))
    expect repair(after, Removal(remove_unknown)) == after
    for id, cell in after.cells {
      if cell == before.cells[id] { continue }
      expect model.is_mixed_up(before, id) or model.is_off_plan(before, id)
      expect not model.is_off_plan(after, id)
    }
  }
}

test "an entry that's put right has no say in which cells move, or where" (drawn: DrawnHub) {
  before = drawn.build()
  after = repair(before)
  var mended = copy before
  for link, signal in after.entries {
    if after.signal(link.to) == signal { mended.put_entry(link, before.cells[link.to].signal) }
  }

  expect repair(mended) == after
}

test "with no fixed cells, everything is repaired" (drawn: DrawnNetwork) {
  var network = drawn.build()
  for id, cell in copy network.cells { network.put_cell(id, Cell { ..cell, fixed: :nothing }) }
  expect audit(repair(network, :all_unknown)).count() == 0
}

// A generated network has PCIs to spare.
test "a new PCI is one that no other cell is on the air with, even one that's in no export" (
  drawn: DrawnNetwork,
  remove_unknown: Bool,
) {
  before = drawn.build()
  after = repair(before, Removal(remove_unknown))
  for id, cell in after.cells {
    if cell == before.cells[id] { continue }
    expect after.cells.all((other, found) => other == id or found.signal != cell.signal)
    expect after.entries.all((link, listed) => after.cells.has(link.to) or listed != cell.signal)
  }
}
