#!/bin/sh
# A release asks more of a package than it does of its project's own code. So only a separate
# project can show that a program which uses this one can be shipped.
set -eu
package=$PWD
projects=$(mktemp -d)
trap 'rm -rf "$projects"' EXIT

fail() {
  echo "$1"
  exit 1
}

# Runs a command, and shows its output only if it fails.
quietly() { output=$("$@" 2>&1) || fail "in ${PWD##*/}, $*: $output"; }

# Releases the program on standard input as a new project $1, and stays in its folder. It adds the
# package as README.md says, with the grant $2 if there is one.
release() {
  program=$(cat)
  cd "$projects"
  quietly stet new "$1" tool empty
  cd "$1"
  quietly stet add "$package" local/turns
  if [ $# -gt 1 ]; then echo "  $2" >> package.stet; fi
  printf '%s\n' "$program" > src/main.stet
  quietly stet release
}

prints() {
  quietly out/main
  [ "$output" = "$1" ] || fail "${PWD##*/} printed: $output"
}

gate_grant='may use Clock, tasks'
first_example=$(awk '/^```/ && is_code { exit } is_code; /^```stet/ { is_code = 1 }' README.md)

demo() { sed 's|^import turns|import local/turns|' "$package/examples/$1.stet"; }

release first_example "$gate_grant" <<END
$first_example
END
began=$(date +%s)
prints 'reading
alone, 2 s later'
[ $(($(date +%s) - began)) -ge 2 ] || fail "first_example didn't wait for the minimum turn"

release database "$gate_grant" <<END
$(demo database)
END

release bridge <<END
$(demo bridge)
END
prints "$(stet run)"

release event_loop <<END
import local/turns { Group, Plan, Space }

$(printf '%s\n' "$first_example" | sed -n '/^type Use/,/^}/p')

fn main() {
  var space = Space<Use, Text>.new(plan)
  start = Clock.monotonic()
  results = [
    space.arrive("report", :reads, start),
    space.arrive("vacuum", :maintenance, start + 1s),
    space.leave("report", start + 5s),
    space.advance(space.next_change() else panic("vacuum is waiting")),
  ]

  Console.print(results.map(admitted => "({admitted.join(" ")})").join(" "))
}
END
prints '(report) () () (vacuum)'

# Add each new call of the package's here.
every_call='import local/turns { Clearing, Group, Plan, Space }
import local/turns/gate { Gate, GateTable, Gates }

type Use = reads | writes
data Job { use: Use, owner: Text? = none }

fn check(is_right: Bool) {
  if not is_right { panic("a call gave the wrong answer") }
}

fn make_every_call<Name: Key + Copy + Owned, Visitor: Key + Copy + Owned>(
  name: Name,
  rival: Name?,
  visitor: Visitor,
) {
  var plan = Plan<Name> { groups: [Group { name, patience: 0s }], clearing: 0s }
  if rival is some(other) {
    plan.groups.push(Group { name: other, patience: 0s })
    plan.clearings.push(Clearing { from: name, to: other, time: 1s })
  }

  var space = Space<Name, Visitor>.new(plan)
  now = Clock.monotonic()
  check(space.arrive(visitor, name, now) == [visitor])
  check(space.status(visitor) is :inside and space.group_status(name)?.inside == 1)
  check(space.set_capacity(:group(name), 2, now).is_empty())
  check(space.capacity(:group(name)) == 2 and space.last_set_capacity(:group(name)) == 2)
  check(space.leave(visitor, now).is_empty())
  check(space.next_change() is none and space.advance(now).is_empty())

  with Gates = GateTable.new() {
    gate = Gate.new(plan)
    check(gate.with_turn(name, () => gate.group_status(name)?.inside == 1))
    check(gate.with_pass(name, pass => gate.with_pass(name, pass, _ => true)))
    gate.set_capacity(:group(name), 2)
    check(gate.capacity(:group(name)) == 2 and gate.last_set_capacity(:group(name)) == 2)
  }
}'

release many_types "$gate_grant" <<END
$every_call

type Only = only
type Bench = Int where 1 <= it <= 9
type Team = person(Text) | team(List<Team>)

fn main() {
  make_every_call<Text, Text>("reads", "", "report")
  make_every_call<Int, Int>(0, -1, 7)
  make_every_call<Use, Job>(:reads, :writes, Job { use: :reads })
  make_every_call<Job, Use>(Job { use: :reads }, Job { use: :writes }, :reads)
  make_every_call<Only, Only>(:only, none, :only)
  make_every_call<Bench, [u8; 16]>(1, 2, [0; 16])
  make_every_call<Team, Team>(:person("Ann"), :team([]), :team([:person("Bo")]))
  make_every_call<(Bool, Char), List<Text>>((true, 'a'), (false, 'a'), [])
  make_every_call<u8, Text?>(0, 255, none)
}
END
prints ''

# No list of types is complete. But if a release has no claim of the package's to prove for them,
# then there's none that it could fail to prove for others.
grep -q '^claims: .*not proved here' out/main.report ||
  fail "a caller's release has to prove the package's claims for its own types"

# Only its own claim shows that this program's index is in range. A release accepts that only if
# the proof assumes nothing about the package's code.
release own_proofs "$gate_grant" <<END
must only panic explicitly

$every_call

type Roster { names: List<Text> = [], positions: Map<Int, Int> = Map() }
  claim every _, position in @positions { 0 <= position < @names.size }

fn Roster.greet(self, badge: Int) {
  make_every_call<Use, Int>(:reads, :writes, badge)
  if @positions.get(badge) is some(position) { Console.print(@names[position]) }
}

fn main() { Roster { names: ["Ann"], positions: Map.of_pairs([(7, 0)]) }.greet(7) }
END
prints Ann
