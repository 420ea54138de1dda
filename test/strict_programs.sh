#!/bin/sh
# Releases programs that add the package and say "must not panic" or "must terminate". Each is a
# project of its own, since a release treats a package's proofs differently from the program's.
set -eu

package=$PWD
projects=$(mktemp -d)
trap 'rm -rf "$projects"' EXIT
status=0

# Takes a name, and reads the program from standard input.
release() {
  mkdir -p "$projects/$1/src"
  cd "$projects/$1"
  cat > src/main.stet
  cp "$package/package.stet" .
  stet add "$package" local/symbols
  stet release --thorough || status=1
}

release append <<'END'
must not panic

import local/symbols { Step, SymbolTable }

fn main() {
  var table = SymbolTable()
  _ = table.append(Step(defines: ["x"]))
}
END

release safe_range <<'END'
must terminate

import local/symbols { Step, SymbolTable }

fn main() {
  var table = SymbolTable()
  id = table.append(Step(defines: ["x"]))
  Console.print("{table.safe_range(id).first}")
}
END

# The arguments keep the prover from working out the answers for one table.
release every_call <<'END'
must not panic
must terminate

import local/symbols { Step, SymbolTable }

fn main() {
  var table = SymbolTable.new()
  for arg in Env.args() {
    number = arg.size
    name = "{number}"
    step = Step.new(reads: [name], defines: [name], erases: [name])
    _ = table.append(copy step)
    _ = table.insert(number, copy step) catch refusal {
      Console.print("{refusal}")
      continue
    }

    id = table.id_at(number) else continue
    Console.print("{id} of {table.size()}: {table.position_of(id) == 0} {table.step(id) == step}")
    _ = table.resolve(id, name)
    _ = table.visible_at(id)
    _ = table.visible_at_end()
    _ = table.definitions_of(name)
    _ = table.uses_of(id, name)
    _ = table.unused_definitions()
    _ = table.undefined_uses()
    _ = table.safe_range(id)
    table.record_run(id, same_results: number == 1)
    _ = table.out_of_date()
    _ = table.plan(table.ids())
    _ = table.move(id, number / 2)
    _ = table.replace(id, step)
    _ = table.remove(id)
  }
}
END

# A call that's added to the table has to be added to that program.
for call in $(sed -n 's/^pub fn SymbolTable\.\([a-z_]*\).*/\1/p' "$package"/*.stet); do
  if ! grep -q "able\.$call(" "$projects/every_call/src/main.stet"; then
    echo "every_call doesn't call $call"
    status=1
  fi
done

exit $status
