#!/bin/sh
# Releases programs that add the package and say "must not panic" or "must terminate". Each is a
# project of its own, since a release treats a package's proofs differently from the program's.
set -eu

package=$PWD
projects=$(mktemp -d)
trap 'rm -rf "$projects"' EXIT
status=0

# Takes a name, and reads the program from standard input.
release() {
  mkdir -p "$projects/$1/src"
  cd "$projects/$1"
  cat > src/main.stet
  cp "$package/package.stet" .
  stet add "$package" local/symbols
  stet release --thorough || status=1
}

release append <<'END'
must not panic

import local/symbols { Step, SymbolTable }

fn main() {
  var table = SymbolTable()
  _ = table.append(Step(defines: ["x"]))
}
END

release safe_range <<'END'
must terminate

import local/symbols { Step, SymbolTable }

fn main() {
  var table = SymbolTable()
  id = table.append(Step(defines: ["x"]))
  Console.print("{table.safe_range(id).first}")
}
END

exit $status
