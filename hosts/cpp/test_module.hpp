// A part of the process that modules_test.cpp runs in: the server, a shared library or a plugin.
#pragma once

#include "bidder.hpp"

struct Module {
  pacer_Decision (*offer)(Bidder &, uint64_t auction, int64_t value, int64_t now_ms);
  pacer_Receipt (*record_win)(Bidder &, uint64_t auction, int64_t price);
};

// Each part compiles these calls for itself.
static const Module this_module = {
    [](Bidder &bidder, auto... arguments) { return bidder.offer(arguments...); },
    [](Bidder &bidder, auto... arguments) { return bidder.record_win(arguments...); },
};
