// What the C++ tests share.
#pragma once

#include <cstdio>
#include <cstdlib>

#include "bidder.hpp"

#define EXPECT(condition) expect(condition, #condition, __FILE__, __LINE__)

inline void expect(bool is_true, const char *text, const char *file, int line) {
  if (is_true) return;
  std::fprintf(stderr, "%s:%d: failed: %s\n", file, line, text);
  std::exit(1);
}

inline bool is_bid(pacer_Decision decision, int64_t amount) {
  return decision.kind == pacer_Decision_bid && decision.bid.amount == amount;
}

inline bool is_pass(pacer_Decision decision, pacer_Pass reason) {
  return decision.kind == pacer_Decision_pass && decision.pass == reason;
}
