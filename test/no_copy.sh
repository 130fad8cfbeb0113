#!/bin/sh
# A copy of a heap would accept the original's Objects, so a program that makes one mustn't compile.
set -e
mkdir -p tmp
trap 'rm -f tmp/no_copy.stet' EXIT
program() {
  cat > tmp/no_copy.stet <<END
import ../locality { ObjectHeap }

fn main() {
  heap = ObjectHeap.new()
  var other = $1
  _ = other.allocate(links: 0, bytes: 0)
  Console.print("{heap.used_bytes()}")
}
END
}

program 'ObjectHeap.new()'
stet check tmp/no_copy.stet
program 'copy heap'
stet check tmp/no_copy.stet 2>&1 | grep 'error: .*unique'
