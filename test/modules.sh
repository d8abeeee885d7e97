#!/bin/sh
# Builds a server, a shared library and a plugin that each link the pacer, and has them share a
# Bidder. It runs in the package's folder.
set -eu

out=dist/modules
stet build --lib c pacer.stet -o $out

# Without -fno-gnu-unique, a plugin that's closed may never really be unloaded.
compile="c++ -std=c++20 -Wall -Wextra -Werror -fno-gnu-unique -pthread -Ihosts/cpp"

run_with() {
  for name in library plugin; do
    $compile -fPIC -shared -DNAME=$name hosts/cpp/tests/test_module.cpp "$@" -o $out/$name.so
  done
  $compile hosts/cpp/tests/modules_test.cpp $out/library.so "$@" -o $out/modules_test
  $out/modules_test $out/plugin.so
}

# These decide which of Bidder's functions each part has to itself, and which the loader merges.
for options in -O2 "-O2 -rdynamic" "-O0 -fvisibility=hidden -DHIDDEN_SYMBOLS"; do
  run_with $options -I$out $out/libpacer.a
done

# This is README.md's way to share a bare handle.
stet build --lib c --shared pacer.stet -o $out/shared
run_with -O2 -DONE_COPY -I$out/shared -L$out/shared -lpacer -Wl,-rpath,"$PWD/$out/shared"
