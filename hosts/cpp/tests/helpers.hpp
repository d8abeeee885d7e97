// What the C++ tests share.
#pragma once

#include <cstdio>
#include <cstdlib>
#include <functional>
#include <latch>
#include <string>
#include <thread>
#include <vector>

#include "bidder.hpp"

#define EXPECT(condition) expect(condition, #condition, __FILE__, __LINE__)

inline void expect(bool is_true, const char *text, const char *file, int line) {
  if (is_true) return;
  std::fprintf(stderr, "%s:%d: failed: %s\n", file, line, text);
  std::exit(1);
}

// One unit is due each millisecond.
inline pacer_Campaign flat_campaign() {
  static int64_t traffic[] = {1};
  return {.budget = 100'000,
          .max_bid = 50,
          .max_per_window = 200,
          .window_ms = 10,
          .starts_at_ms = 0,
          .ends_at_ms = 100'000,
          .traffic = {traffic, 1, 0},
          .lead_ms = 100,
          .starting_threshold = 1,
          .expected_bids = 100,
          .least_share = 0,
          .starting_share = 0};
}

// The whole budget may be committed at once, so only the cap and the rate hold bids back.
inline pacer_Campaign roomy_campaign() {
  pacer_Campaign campaign = flat_campaign();
  campaign.budget = campaign.max_per_window = 1000;
  campaign.max_bid = 600;
  campaign.window_ms = 100;
  campaign.ends_at_ms = campaign.lead_ms = 1'000'000;
  campaign.expected_bids = 0;
  return campaign;
}

inline bool is_bid(pacer_Decision decision, int64_t amount) {
  return decision.kind == pacer_Decision_bid && decision.bid.amount == amount;
}

inline bool is_pass(pacer_Decision decision, pacer_Pass reason) {
  return decision.kind == pacer_Decision_pass && decision.pass == reason;
}

inline bool has_totals(const Bidder &bidder, int64_t spent, int64_t reserved, int64_t overrun = 0) {
  pacer_Totals totals = bidder.totals();
  return totals.spent == spent && totals.reserved == reserved && totals.overrun == overrun;
}

// Returns why a Bidder can't be made, or "" if it can.
inline std::string refusal(const pacer_Campaign &campaign, std::vector<JournalEntry> history = {}) {
  try {
    Bidder bidder(campaign, nullptr, history);
    return "";
  } catch (const std::invalid_argument &error) {
    return error.what();
  }
}

inline Bidder::Journal save_to(std::vector<JournalEntry> &entries) {
  return [&entries](const JournalEntry &entry) { entries.push_back(entry); };
}

// Calls `work` with each index under `thread_count`, on threads that start together, and waits for them.
inline void run_at_once(size_t thread_count, const std::function<void(size_t)> &work) {
  std::latch start(thread_count);
  std::vector<std::thread> threads;
  for (size_t i = 0; i < thread_count; i++) {
    threads.emplace_back([&, i] {
      start.arrive_and_wait();
      work(i);
    });
  }
  for (std::thread &thread : threads) thread.join();
}
