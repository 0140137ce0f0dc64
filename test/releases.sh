#!/bin/sh
# A release asks more of a package than it does of its project's own code. So only a separate
# project can show that a program which uses this one can be shipped.
set -eu
package=$PWD
projects=$(mktemp -d)
trap 'rm -rf "$projects"' EXIT

fail() {
  echo "$1"
  exit 1
}

# Runs a command, and shows its output only if it fails.
quietly() { output=$("$@" 2>&1) || fail "in ${PWD##*/}, $*: $output"; }

# Releases the program on standard input as a new project $1, and stays in its folder. It adds the
# package as README.md says, with the grant $2 if there is one.
release() {
  program=$(cat)
  cd "$projects"
  quietly stet new "$1" tool empty
  cd "$1"
  quietly stet add "$package" local/turns
  if [ $# -gt 1 ]; then echo "  $2" >> package.stet; fi
  printf '%s\n' "$program" > src/main.stet
  quietly stet release
}

prints() {
  quietly out/main
  [ "$output" = "$1" ] || fail "${PWD##*/} printed: $output"
}

gate_grant='may use Clock, tasks'
first_example=$(awk '/^```/ { if (is_code) exit; is_code = 1; next } is_code' README.md)

demo() { sed 's|^import turns|import local/turns|' "$package/examples/$1.stet"; }

release first_example "$gate_grant" <<END
$first_example
END
began=$(date +%s)
prints 'reading
alone, 2 s later'
[ $(($(date +%s) - began)) -ge 2 ] || fail "first_example didn't wait for the minimum turn"

release database "$gate_grant" <<END
$(demo database)
END

release bridge <<END
$(demo bridge)
END
prints "$(stet run)"

release event_loop <<END
import local/turns { Group, Plan, Space }

$(printf '%s\n' "$first_example" | sed -n '/^type Use/,/^}/p')

fn main() {
  var space = Space<Use, Text>.new(plan)
  start = Clock.monotonic()
  results = [
    space.arrive("report", :reads, start),
    space.arrive("vacuum", :maintenance, start + 1s),
    space.leave("report", start + 5s),
    space.advance(space.next_change() else panic("vacuum is waiting")),
  ]

  Console.print(results.map(admitted => "({admitted.join(" ")})").join(" "))
}
END
prints '(report) () () (vacuum)'
