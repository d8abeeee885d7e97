// A part of the process that modules_test.cpp runs in: the server, a shared library or a plugin.
#pragma once

#include <memory>

#include "bidder.hpp"

struct Module {
  std::unique_ptr<Bidder> (*make)(const pacer_Campaign &, Bidder::Journal, const std::vector<JournalEntry> &);
  void (*destroy)(std::unique_ptr<Bidder> &);
  Bidder::Journal (*make_journal)();
  pacer_Decision (*offer)(Bidder &, uint64_t auction, int64_t value, int64_t now_ms);
  pacer_Receipt (*record_win)(Bidder &, uint64_t auction, int64_t price);
  pacer_Receipt (*record_loss)(Bidder &, uint64_t auction);
  bool (*set_budget)(Bidder &, int64_t budget);
  pacer_Totals (*totals)(Bidder &);
  decltype(&pacer_Pacer_offer) bare_offer;
  decltype(&pacer_Pacer_record_win) bare_record_win;
};

// Each part compiles these calls for itself.
static const Module this_module = {
    [](const pacer_Campaign &campaign, Bidder::Journal journal, const std::vector<JournalEntry> &history) {
      return std::make_unique<Bidder>(campaign, journal, history);
    },
    [](std::unique_ptr<Bidder> &bidder) { bidder.reset(); },
    []() -> Bidder::Journal { return [](const JournalEntry &) {}; },
    [](Bidder &bidder, auto... arguments) { return bidder.offer(arguments...); },
    [](Bidder &bidder, auto... arguments) { return bidder.record_win(arguments...); },
    [](Bidder &bidder, auto... arguments) { return bidder.record_loss(arguments...); },
    [](Bidder &bidder, auto... arguments) { return bidder.set_budget(arguments...); },
    [](Bidder &bidder) { return bidder.totals(); },
    pacer_Pacer_offer,
    pacer_Pacer_record_win,
};
