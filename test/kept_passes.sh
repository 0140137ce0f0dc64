#!/bin/sh
# Nothing checks at run time that a pass's visit is still under way, so every way to keep a pass
# has to be a compile error in a user's program.
set -eu
mkdir -p tmp
program=tmp/kept_passes.stet
trap 'rm -f "$program"' EXIT

# Checks a program that has the statements $1 and the declarations $2.
check() {
  cat > "$program" <<END
import turns { Group, Plan }
import turns/gate { Gate, GateTable, Gates, Pass }

${2:-}

fn helper(gate: Gate<Int>, pass: read Pass?) { gate.with_pass(0, pass, _ => {}) }

fn main() {
  with Gates = GateTable.new() {
    gate = Gate.new(Plan<Int> { groups: [Group { name: 0, patience: 0s }], clearing: 0s })
    $1
  }
}
END
  stet check "$program" 2>&1
}

# Expects the error $1 from the program that the other arguments give.
refused() {
  error=$1
  shift
  if output=$(check "$@"); then echo "this compiles: $1"; exit 1; fi
  case $output in
    *"$program"*": error: $error:"*) ;;
    *) echo "expected $error for: $1"; echo "$output"; exit 1 ;;
  esac
}

holder='type Holder { pass: read Pass }'

# Used within its visit, a pass may be held in a record.
check 'gate.with_pass(0, pass => helper(gate, Holder { pass }.pass))' "$holder"

refused move-borrowed 'helper(gate, gate.with_pass(0, pass => pass))'
refused unmet-trait 'helper(gate, gate.with_pass(0, pass => copy pass))'
refused unmet-trait 'helper(gate, gate.with_pass(0, pass => Holder { pass }).pass)' "$holder"
refused unmet-trait 'gate.with_pass(0, pass => fail Holder { pass })' "$holder"
refused borrow-escapes \
  'var kept: read Pass? = none; gate.with_pass(0, pass => { kept = pass }); helper(gate, kept)'
refused private-field \
  'helper(gate, gate.with_pass(0, pass => Pass { gate: pass.gate, group: pass.group }))'

# This would hand it to a task that the work doesn't wait for.
refused move-borrowed 'with Shelf = Slot {} { gate.with_pass(0, pass => Shelf.put(pass)) }' '
shared port Shelf = Slot { put }
type Slot { pass: Pass? = none }
fn Slot.put(edit self, pass: Pass) { @pass = pass }'
