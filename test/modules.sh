#!/bin/sh
# Builds a server, a shared library and a plugin that each link the pacer, and has them share a
# Bidder. It runs in the package's folder.
set -eu

out=dist/modules
stet build --lib c pacer.stet -o $out

build() {
  c++ -std=c++20 -Wall -Wextra -Werror -O2 -I$out "$@" $out/libpacer.a -pthread
}

for name in library plugin; do
  build -fPIC -shared -DNAME=$name hosts/cpp/test_module.cpp -o $out/$name.so
done
build hosts/cpp/modules_test.cpp $out/library.so -o $out/modules_test
$out/modules_test $out/plugin.so
