// Tests what a Bidder gives its journal, and what happens when a write fails.
#include <algorithm>
#include <random>
#include <utility>

#include "helpers.hpp"

static bool throws(const std::function<void()> &call) {
  try {
    call();
    return false;
  } catch (const std::runtime_error &) {
    return true;
  }
}

// With the caller's own time, an offer that came out of order would stop the next restart.
static void test_the_journal_has_the_time_that_a_bid_was_counted_at() {
  std::vector<JournalEntry> journal;
  Bidder bidder(flat_campaign(), save_to(journal));
  EXPECT(is_bid(bidder.offer(1, 30, 500), 30) && is_bid(bidder.offer(2, 99, 499), 50));
  EXPECT(journal.size() == 2 && journal[1].placed_at_ms == 500);
  EXPECT(has_totals(Bidder(flat_campaign(), nullptr, journal), 0, 80));
}

static void test_a_bid_that_cant_be_journaled_isnt_returned() {
  Bidder bidder(flat_campaign(), [](const JournalEntry &) { throw std::runtime_error("disk full"); });
  std::string failure;
  try {
    bidder.offer(1, 30, 0);
  } catch (const std::runtime_error &error) {
    failure = error.what();
  }

  // The lock has been let go, so other threads aren't left hanging.
  EXPECT(failure == "disk full" && has_totals(bidder, 0, 30));
}

static void test_a_budget_that_cant_be_journaled_stops_the_bidder() {
  int writes = 0;
  Bidder bidder(roomy_campaign(), [&](const JournalEntry &) {
    if (writes++ == 0) throw std::runtime_error("disk full");
  });
  EXPECT(throws([&] { (void)bidder.set_budget(2000); }));
  EXPECT(throws([&] { bidder.offer(1, 600, 0); }));
  EXPECT(throws([&] { (void)bidder.set_budget(3000); }) && writes == 1);
}

static void test_a_bid_thats_saved_by_a_failed_write_stays_reserved_until_its_loss() {
  std::vector<JournalEntry> journal;
  Bidder first(roomy_campaign(), [&](const JournalEntry &entry) {
    journal.push_back(entry);
    throw std::runtime_error("disk full");
  });
  EXPECT(throws([&] { first.offer(1, 600, 0); }));

  Bidder second(roomy_campaign(), nullptr, journal);
  EXPECT(has_totals(second, 0, 600));
  EXPECT(is_pass(second.offer(1, 600, 0), pacer_Pass_already_entered));
  EXPECT(second.record_loss(1) == pacer_Receipt_accepted && second.totals().available == 1000);
}

static void test_a_restart_survives_one_failed_write() {
  std::vector<JournalEntry> journal;
  bool is_full = false;
  Bidder bidder(flat_campaign(), [&](const JournalEntry &entry) {
    if (std::exchange(is_full, false)) throw std::runtime_error("disk full");
    journal.push_back(entry);
  });
  for (uint64_t auction = 0; auction < 4; auction++) bidder.offer(auction, 50, 5000);
  is_full = true;
  EXPECT(throws([&] { bidder.record_loss(0); }));

  // Another thread was waiting for the lock. Its bid would take money that the journal hasn't freed.
  EXPECT(throws([&] { bidder.offer(4, 50, 5000); }));
  EXPECT(refusal(flat_campaign(), journal) == "");

  Bidder restarted(flat_campaign(), nullptr, journal);
  EXPECT(restarted.record_loss(0) == pacer_Receipt_accepted);
  EXPECT(is_bid(restarted.offer(4, 50, 5000), 50));
}

// One write fails, before or after its entry is saved, and the threads go on calling. Whatever they
// were told, a restart has to agree with.
static void test_the_journal_has_every_answer_whichever_write_fails() {
  using enum JournalEntry::Kind;
  for (unsigned seed = 0; seed < 400; seed++) {
    std::vector<JournalEntry> journal;
    unsigned writes = 0, failing_write = seed / 2 % 12;
    Bidder bidder(flat_campaign(), [&](const JournalEntry &entry) {
      bool fails = writes++ == failing_write;
      if (!fails || seed % 2 == 0) journal.push_back(entry);
      if (fails) throw std::runtime_error("disk full");
    });

    std::vector<JournalEntry> told[4];
    run_at_once(std::size(told), [&](size_t i) {
      std::mt19937 rng(seed * std::size(told) + i);
      for (int64_t now = 5000; now < 5100; now++) {
        throws([&] {
          uint64_t auction = rng() % 30;
          if (rng() % 2 == 0) {
            if (is_bid(bidder.offer(auction, 50, now), 50)) told[i].push_back({bid, auction});
            return;
          }

          bool is_win = rng() % 2 == 0;
          pacer_Receipt receipt = is_win ? bidder.record_win(auction, 20) : bidder.record_loss(auction);
          if (receipt == pacer_Receipt_accepted || receipt == pacer_Receipt_repeated) {
            told[i].push_back({is_win ? win : loss, auction});
          }
        });
      }
    });

    EXPECT(writes > failing_write);
    EXPECT(refusal(flat_campaign(), journal) == "");
    Bidder restarted(flat_campaign(), nullptr, journal);
    auto is_journaled = [&](JournalEntry::Kind kind, uint64_t auction) {
      return std::ranges::any_of(
          journal, [&](const JournalEntry &entry) { return entry.kind == kind && entry.auction == auction; });
    };
    for (const std::vector<JournalEntry> &answers : told) {
      for (const JournalEntry &answer : answers) {
        EXPECT(is_pass(restarted.offer(answer.auction, 50, 6000), pacer_Pass_already_entered));
        if (answer.kind == win) EXPECT(restarted.record_win(answer.auction, 20) == pacer_Receipt_repeated);
        if (answer.kind != loss) continue;

        EXPECT(is_journaled(loss, answer.auction));
        EXPECT(restarted.record_loss(answer.auction) ==
               (is_journaled(win, answer.auction) ? pacer_Receipt_conflicting : pacer_Receipt_repeated));
      }
    }
  }
}

int main() {
  test_the_journal_has_the_time_that_a_bid_was_counted_at();
  test_a_bid_that_cant_be_journaled_isnt_returned();
  test_a_budget_that_cant_be_journaled_stops_the_bidder();
  test_a_bid_thats_saved_by_a_failed_write_stays_reserved_until_its_loss();
  test_a_restart_survives_one_failed_write();
  test_the_journal_has_every_answer_whichever_write_fails();
  std::puts("journal_test: passed");
}
