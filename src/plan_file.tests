import ./sketch { sketch }

const pool = "<pool radio='nr' arfcn='1'"
const outside_m = "<outside cell='m' radio='nr' arfcn='1' pci='7'"

fn plan_of(document: [u8]) -> Plan { read_plan(sketch("a=1"), document).plan }

fn document_problem(document: Str) -> Text {
  _ = plan_of(document) catch e { return e.message.trim_prefix("line 1: ") }
  "accepted"
}

fn problem(elements: Str) -> Text { document_problem("<plan>{elements}</plan>") }

test "a plan has any number of pools and outside cells, in any order" {
  expect plan_of("<plan/>") == Plan.new()
  expect plan_of("<plan>{pool} from='3' to='5'/>{outside_m}/>{pool} from='1' to='3'/></plan>")
    == sketch("1..5 m=7^").plan
}

test "a pool's ends have to be in order, and in their radio's range" {
  expect problem("{pool} from='0' to='1007'/>{pool} from='4' to='4'/>") == "accepted"
  expect problem("{pool} from='5' to='4'/>") == "<pool> has 5 for from, which is above its 4 for to"
  expect problem("{pool} from='-1' to='4'/>") == "<pool> needs a number from 0 to 1007 for from"
  expect problem("<pool radio='lte' arfcn='1' from='0' to='504'/>")
    == "<pool> needs a number from 0 to 503 for to"
  expect problem("<pool radio='lte' arfcn='262144' from='0' to='1'/>")
    == "<pool> needs a number from 0 to 262143 for arfcn"
}

test "an outside cell is given once, and is in no export" {
  expect problem("{outside_m}/>\n{outside_m}/>") == "line 2: <outside> repeats m"
  expect problem("<outside cell='a'/>") == "<outside> names a, which is in station hall's export"
}

test "an outside cell's name is checked like any other" {
  expect problem("<outside cell='m '/>")
    == "<outside> needs a printable name with no space around it for cell"
  expect problem("<outside cell='GÃ¥rd'/>")
    == "<outside> has GÃ¥rd for cell, which a wrong encoding has garbled"
}

test "a plan may be in Latin-1" {
  document = concat([
    "<?xml version='1.0' encoding='ISO-8859-1'?><plan><outside cell='G",
    [0xe5],
    "rd' radio='nr' arfcn='1' pci='7'/></plan>",
  ])
  expect plan_of(document) == sketch("Gård=7^").plan
}

test "whatever a plan doesn't have is refused" {
  expect document_problem("<station id='hall'/>") == "<station> isn't expected here"
  expect document_problem("{outside_m}/>") == "<outside> isn't expected here"
  expect document_problem("<plan id='x'/>") == "<plan> has an unknown attribute, id"
  expect problem("<plan/>") == "<plan> isn't expected here"
  expect problem("{outside_m}>{pool} from='1' to='2'/></outside>") == "<pool> isn't expected here"
  expect problem("{outside_m} fixed='true'/>") == "<outside> has an unknown attribute, fixed"
  expect problem("{pool} from='1' to='2' pci='1'/>") == "<pool> has an unknown attribute, pci"
  expect problem("{pool} from='1'/>") == "<pool> has no to"
}

test "a plan that's cut short is always refused" {
  document = "<plan>{pool} from='1' to='2'/>{outside_m}/></plan>"
  for size in 0..document.size {
    expect plan_of(document.bytes[..size]) fails InvalidFile { .. }
  }
}
