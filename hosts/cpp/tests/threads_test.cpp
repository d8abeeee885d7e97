// Tests a Bidder that many threads call at once.
#include <algorithm>
#include <atomic>
#include <chrono>
#include <latch>
#include <thread>
#include <utility>

#include "helpers.hpp"

// Every thread offers every auction and reports every win, as if each message came eight times.
static void test_threads_share_one_budget() {
  pacer_Campaign campaign = flat_campaign();
  campaign.max_per_window = campaign.budget;
  std::vector<JournalEntry> journal;
  Bidder bidder(campaign, save_to(journal));

  std::atomic<int> bids = 0, charges = 0;
  run_at_once(8, [&](size_t) {
    for (uint64_t auction = 0; auction < 30'000; auction++) {
      if (is_bid(bidder.offer(auction, 5, 99'999), 5)) bids++;
      if (bidder.record_win(auction, 5) == pacer_Receipt_accepted) charges++;
    }
  });

  EXPECT(bids == 20'000 && charges == 20'000);
  EXPECT(has_totals(bidder, 100'000, 0));
  EXPECT(has_totals(Bidder(campaign, nullptr, journal), 100'000, 0));
}

// As above, but a third of the auctions lose, a third get both notices at once, and every thread
// reads the totals and the threshold as it goes.
static void test_threads_bid_answer_and_read_at_once() {
  pacer_Campaign campaign = flat_campaign();
  campaign.budget = 1'000'000;
  campaign.max_per_window = 500;
  campaign.lead_ms = campaign.ends_at_ms;
  std::vector<JournalEntry> journal;
  Bidder bidder(campaign, save_to(journal));

  constexpr int thread_count = 8;
  std::atomic<int> bids = 0, wins = 0, losses = 0;
  run_at_once(thread_count, [&](size_t i) {
    int64_t spent = 0, threshold = 1;
    for (uint64_t auction = 0; auction < 30'000; auction++) {
      if (is_bid(bidder.offer(auction, INT64_MAX, auction), 50)) bids++;
      if (auction % 3 == 0 || (auction % 3 == 1 && i % 2 == 0)) {
        if (bidder.record_win(auction, 40) == pacer_Receipt_accepted) wins++;
      } else {
        if (bidder.record_loss(auction) == pacer_Receipt_accepted) losses++;
      }

      // No thread goes on until its auction is answered, so at most one bid is ever open.
      pacer_Totals totals = bidder.totals();
      EXPECT(totals.reserved == 0 || totals.reserved == 50);
      EXPECT(totals.spent + totals.reserved + totals.available == campaign.budget);
      EXPECT(std::exchange(spent, totals.spent) <= totals.spent);

      // No value is too low, so the threshold has no reason to fall.
      int64_t latest = bidder.threshold();
      EXPECT(std::exchange(threshold, latest) <= latest);
    }
  });

  // Where both notices came, the win is charged either way. The loss counts if it came first.
  EXPECT(bids == 30'000 && wins == 20'000 && losses >= 10'000 && losses <= 20'000);
  EXPECT(has_totals(bidder, 40 * wins, 0) && bidder.threshold() > 1);
  EXPECT(journal.size() == size_t(bids + wins + losses));
  EXPECT(has_totals(Bidder(campaign, nullptr, journal), 40 * wins, 0));
}

// Each thread bids in its own auctions and gives up on them at once. Their wins come a hundred
// auctions later, when other bids have taken the money.
static void test_threads_overrun_the_budget_with_late_wins() {
  pacer_Campaign campaign = flat_campaign();
  campaign.max_per_window = INT64_MAX;
  std::vector<JournalEntry> journal;
  Bidder bidder(campaign, save_to(journal));

  constexpr uint64_t thread_count = 8, lateness = 100;
  std::atomic<int64_t> bill = 0;
  run_at_once(thread_count, [&](size_t i) {
    for (uint64_t first = i * 1'000'000;; first += lateness) {
      std::vector<JournalEntry> wins;
      for (uint64_t auction = first; auction < first + lateness; auction++) {
        pacer_Decision decision = bidder.offer(auction, 30, 99'999);
        if (decision.kind != pacer_Decision_bid) continue;
        EXPECT(bidder.record_loss(auction) == pacer_Receipt_accepted);
        wins.push_back({JournalEntry::Kind::win, auction, decision.bid.amount});
      }
      if (wins.empty()) return;

      for (const JournalEntry &win : wins) {
        EXPECT(bidder.record_win(win.auction, win.money) == pacer_Receipt_accepted);
        bill += win.money;
        pacer_Totals totals = bidder.totals();
        EXPECT(totals.spent + totals.reserved + totals.available == campaign.budget);
        EXPECT(totals.overrun == 0 || totals.available == 0);
      }
    }
  });

  // No more can be overrun than the wins that were still to come when the money ran out.
  int64_t overrun = bill - campaign.budget;
  EXPECT(overrun >= 0 && overrun <= int64_t(thread_count * lateness * 30));
  EXPECT(has_totals(bidder, campaign.budget, 0, overrun));
  EXPECT(has_totals(Bidder(campaign, nullptr, journal), campaign.budget, 0, overrun));
}

// Each thread tops the budget up, bids, and then cuts it to what it last saw committed. Whether that's
// taken depends on the others, so a restart only agrees if the journal has the true order.
static void test_threads_change_the_budget_while_others_bid() {
  pacer_Campaign campaign = roomy_campaign();
  campaign.max_per_window = INT64_MAX;
  std::vector<JournalEntry> journal;
  Bidder bidder(campaign, save_to(journal));

  constexpr uint64_t thread_count = 8;
  std::atomic<int64_t> bill = 0, changes = 0;
  run_at_once(thread_count, [&](size_t i) {
    for (uint64_t auction = i; auction < 80'000; auction += thread_count) {
      changes += bidder.set_budget(bidder.budget() + 50);
      pacer_Decision decision = bidder.offer(auction, 30, 0);
      pacer_Totals totals = bidder.totals();
      EXPECT(totals.overrun == 0);
      changes += bidder.set_budget(totals.spent + totals.reserved);
      if (decision.kind != pacer_Decision_bid) continue;

      EXPECT(bidder.record_win(auction, decision.bid.amount) == pacer_Receipt_accepted);
      bill += decision.bid.amount;
    }
  });

  EXPECT(bill > campaign.budget && bill <= bidder.budget() && has_totals(bidder, bill, 0));
  EXPECT(std::ranges::count(journal, JournalEntry::Kind::budget, &JournalEntry::kind) == changes);
  Bidder restarted(campaign, nullptr, journal);
  EXPECT(restarted.budget() == bidder.budget() && has_totals(restarted, bill, 0));
}

// Whether threads collide is luck, and a read that skips the lock seldom shows. So this stops each
// kind of change in the journal, and sees that no other call gets through until it's done.
static void test_every_call_waits_for_a_change_to_be_journaled() {
  using Call = void (*)(Bidder &);
  const Call changes[] = {[](Bidder &bidder) { bidder.offer(2, 30, 0); },
                          [](Bidder &bidder) { bidder.record_win(1, 20); },
                          [](Bidder &bidder) { bidder.record_loss(1); },
                          [](Bidder &bidder) { (void)bidder.set_budget(500); }};

  // None of these changes the books, so the lock is all that they can wait for.
  const Call others[] = {[](Bidder &bidder) { bidder.offer(1, 30, 0); },
                         [](Bidder &bidder) { bidder.record_win(9, 20); },
                         [](Bidder &bidder) { bidder.record_loss(9); },
                         [](Bidder &bidder) { (void)bidder.set_budget(-1); },
                         [](Bidder &bidder) { bidder.budget(); },
                         [](Bidder &bidder) { bidder.totals(); },
                         [](Bidder &bidder) { bidder.threshold(); },
                         [](Bidder &bidder) { bidder.share(); }};

  for (Call change : changes) {
    std::latch is_journaling(1), started(std::size(others));
    std::atomic<size_t> finished = 0;
    auto slow_journal = [&](const JournalEntry &) {
      is_journaling.count_down();
      started.wait();
      std::this_thread::sleep_for(std::chrono::milliseconds(100));
      EXPECT(finished == 0);
    };
    Bidder bidder(flat_campaign(), slow_journal, {{JournalEntry::Kind::bid, 1, 30, 0}});

    // The last thread makes the change.
    run_at_once(std::size(others) + 1, [&](size_t i) {
      if (i < std::size(others)) {
        is_journaling.wait();
        started.count_down();
        others[i](bidder);
        finished++;
      } else {
        change(bidder);
        EXPECT(is_journaling.try_wait());
      }
    });
  }
}

int main() {
  test_threads_share_one_budget();
  test_threads_bid_answer_and_read_at_once();
  test_threads_overrun_the_budget_with_late_wins();
  test_threads_change_the_budget_while_others_bid();
  test_every_call_waits_for_a_change_to_be_journaled();
  std::puts("threads_test: passed");
}
