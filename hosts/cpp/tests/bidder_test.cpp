// Tests the built library through Bidder.
#include "bidder.hpp"

#include <algorithm>
#include <atomic>
#include <chrono>
#include <cstdio>
#include <cstdlib>
#include <latch>
#include <random>
#include <thread>

#include "helpers.hpp"

static bool throws(const std::function<void()> &call) {
  try {
    call();
    return false;
  } catch (const std::runtime_error &) {
    return true;
  }
}

// Whether an opportunity gets a bid of its whole value, and a win at that price is accepted.
static bool bids_and_wins(Bidder &bidder, uint64_t auction, int64_t value, int64_t now_ms) {
  return is_bid(bidder.offer(auction, value, now_ms), value) &&
         bidder.record_win(auction, value) == pacer_Receipt_accepted;
}

static void test_bids_and_late_notices() {
  Bidder bidder(flat_campaign());
  EXPECT(is_bid(bidder.offer(1, 30, 0), 30));
  EXPECT(is_bid(bidder.offer(2, 99, 0), 50));
  EXPECT(is_pass(bidder.offer(3, 21, 0), pacer_Pass_ahead_of_curve));
  EXPECT(has_totals(bidder, 0, 80));

  EXPECT(bidder.record_loss(2) == pacer_Receipt_accepted);
  EXPECT(bidder.record_win(1, 25) == pacer_Receipt_accepted);
  EXPECT(bidder.record_win(1, 25) == pacer_Receipt_repeated);
  EXPECT(bidder.record_loss(1) == pacer_Receipt_conflicting);
  EXPECT(has_totals(bidder, 25, 0));
  EXPECT(bidder.record_win(2, 25) == pacer_Receipt_accepted);
  EXPECT(has_totals(bidder, 50, 0));
}

static void test_a_bid_under_its_floor_isnt_placed_or_journaled() {
  std::vector<JournalEntry> journal;
  Bidder bidder(flat_campaign(), save_to(journal));
  EXPECT(is_pass(bidder.offer(1, 30, 0, 31), pacer_Pass_below_floor) && journal.empty());
  EXPECT(is_bid(bidder.offer(1, 30, 0, 30), 30) && journal.size() == 1);
}

// A server may have logged these.
static_assert(pacer_Pass_ahead_of_curve == 4 && pacer_Pass_at_max_rate == 5);
static_assert(int(JournalEntry::Kind::loss) == 2);

static void test_wild_numbers_are_answered() {
  Bidder bidder(flat_campaign());
  EXPECT(is_pass(bidder.offer(1, 30, INT64_MAX), pacer_Pass_outside_day));
  EXPECT(is_pass(bidder.offer(1, INT64_MIN, 0), pacer_Pass_low_value));
  EXPECT(is_bid(bidder.offer(UINT64_MAX, INT64_MAX, 0), 50));
  EXPECT(bidder.record_win(UINT64_MAX, INT64_MIN) == pacer_Receipt_bad_price);
  EXPECT(bidder.record_win(7, 1) == pacer_Receipt_unknown_auction);
}

static void test_bad_setups_are_refused() {
  pacer_Campaign campaign = flat_campaign();
  EXPECT(refusal(campaign, {{JournalEntry::Kind::bid, 1, 30, 0}, {JournalEntry::Kind::win, 2, 5}}) ==
         "journal entry 1 doesn't fit");
  campaign.least_share = 1;
  EXPECT(refusal(campaign) == "least_share or starting_share is out of range");
  campaign.traffic = {};
  EXPECT(refusal(campaign) == "traffic has a negative weight or an unusable total");
}

static void test_bad_settings_are_refused_in_order() {
  const pacer_Campaign good = roomy_campaign();
  int64_t no_traffic[] = {0};
  pacer_Campaign campaign = good;
  campaign.budget = -1;
  campaign.max_bid = campaign.window_ms = campaign.ends_at_ms = 0;
  campaign.lead_ms = campaign.starting_threshold = 0;
  campaign.traffic = {no_traffic, 1, 0};

  EXPECT(refusal(campaign) == "budget is negative");
  campaign.budget = good.budget;
  EXPECT(refusal(campaign) == "max_bid isn't positive");
  campaign.max_bid = good.max_bid;
  EXPECT(refusal(campaign) == "max_per_window or window_ms isn't positive");
  campaign.window_ms = good.window_ms;
  EXPECT(refusal(campaign) == "the day starts before 0 or doesn't end after it starts");
  campaign.ends_at_ms = good.ends_at_ms;
  EXPECT(refusal(campaign) == "lead_ms isn't positive");
  campaign.lead_ms = good.lead_ms;
  EXPECT(refusal(campaign) == "starting_threshold isn't positive");
  campaign.starting_threshold = good.starting_threshold;
  EXPECT(refusal(campaign) == "traffic has a negative weight or an unusable total");
}

static void test_a_history_that_doesnt_fit_is_refused() {
  using enum JournalEntry::Kind;
  const JournalEntry bad_entries[] = {{bid, 1, 30, 10}, {bid, 2, 99'981, 10}, {bid, 2, 30, 9},
                                      {win, 1, 20},     {win, 1, 21},         {loss, 1},
                                      {loss, 2},        {budget, 0, 19},      {budget, 0, -1}};
  for (const JournalEntry &bad : bad_entries) {
    EXPECT(refusal(flat_campaign(), {{bid, 1, 30, 10}, {win, 1, 20}, bad}) ==
           "journal entry 2 doesn't fit");
  }
}

// With the caller's own time, an offer that came out of order would stop the next restart.
static void test_the_journal_has_the_time_that_a_bid_was_counted_at() {
  std::vector<JournalEntry> journal;
  Bidder bidder(flat_campaign(), save_to(journal));
  EXPECT(is_bid(bidder.offer(1, 30, 500), 30) && is_bid(bidder.offer(2, 99, 499), 50));
  EXPECT(journal.size() == 2 && journal[1].placed_at_ms == 500);
  EXPECT(has_totals(Bidder(flat_campaign(), nullptr, journal), 0, 80));
}

static void test_a_bid_that_cant_be_journaled_isnt_returned() {
  Bidder bidder(flat_campaign(), [](const JournalEntry &) { throw std::runtime_error("disk full"); });
  std::string failure;
  try {
    bidder.offer(1, 30, 0);
  } catch (const std::runtime_error &error) {
    failure = error.what();
  }

  // The lock has been let go, so other threads aren't left hanging.
  EXPECT(failure == "disk full" && has_totals(bidder, 0, 30));
}

static void test_a_bid_thats_saved_by_a_failed_write_stays_reserved_until_its_loss() {
  std::vector<JournalEntry> journal;
  Bidder first(roomy_campaign(), [&](const JournalEntry &entry) {
    journal.push_back(entry);
    throw std::runtime_error("disk full");
  });
  EXPECT(throws([&] { first.offer(1, 600, 0); }));

  Bidder second(roomy_campaign(), nullptr, journal);
  EXPECT(has_totals(second, 0, 600));
  EXPECT(is_pass(second.offer(1, 600, 0), pacer_Pass_already_entered));
  EXPECT(second.record_loss(1) == pacer_Receipt_accepted && second.totals().available == 1000);
}

static void test_a_restart_survives_one_failed_write() {
  std::vector<JournalEntry> journal;
  bool is_full = false;
  Bidder bidder(flat_campaign(), [&](const JournalEntry &entry) {
    if (std::exchange(is_full, false)) throw std::runtime_error("disk full");
    journal.push_back(entry);
  });
  for (uint64_t auction = 0; auction < 4; auction++) bidder.offer(auction, 50, 5000);
  is_full = true;
  EXPECT(throws([&] { bidder.record_loss(0); }));

  // Another thread was waiting for the lock. Its bid would take money that the journal hasn't freed.
  EXPECT(throws([&] { bidder.offer(4, 50, 5000); }));
  EXPECT(refusal(flat_campaign(), journal) == "");

  Bidder restarted(flat_campaign(), nullptr, journal);
  EXPECT(restarted.record_loss(0) == pacer_Receipt_accepted);
  EXPECT(is_bid(restarted.offer(4, 50, 5000), 50));
}

// One write fails, before or after its entry is saved, and the threads go on calling. Whatever they
// were told, a restart has to agree with.
static void test_the_journal_has_every_answer_whichever_write_fails() {
  using enum JournalEntry::Kind;
  for (unsigned seed = 0; seed < 400; seed++) {
    std::vector<JournalEntry> journal;
    unsigned writes = 0, failing_write = seed / 2 % 12;
    Bidder bidder(flat_campaign(), [&](const JournalEntry &entry) {
      bool fails = writes++ == failing_write;
      if (!fails || seed % 2 == 0) journal.push_back(entry);
      if (fails) throw std::runtime_error("disk full");
    });

    std::vector<JournalEntry> told[4];
    run_at_once(std::size(told), [&](size_t i) {
      std::mt19937 rng(seed * std::size(told) + i);
      for (int64_t now = 5000; now < 5100; now++) {
        throws([&] {
          uint64_t auction = rng() % 30;
          if (rng() % 2 == 0) {
            if (is_bid(bidder.offer(auction, 50, now), 50)) told[i].push_back({bid, auction});
            return;
          }

          bool is_win = rng() % 2 == 0;
          pacer_Receipt receipt = is_win ? bidder.record_win(auction, 20) : bidder.record_loss(auction);
          if (receipt == pacer_Receipt_accepted || receipt == pacer_Receipt_repeated) {
            told[i].push_back({is_win ? win : loss, auction});
          }
        });
      }
    });

    EXPECT(writes > failing_write);
    EXPECT(refusal(flat_campaign(), journal) == "");
    Bidder restarted(flat_campaign(), nullptr, journal);
    auto is_journaled = [&](JournalEntry::Kind kind, uint64_t auction) {
      return std::ranges::any_of(
          journal, [&](const JournalEntry &entry) { return entry.kind == kind && entry.auction == auction; });
    };
    for (const std::vector<JournalEntry> &answers : told) {
      for (const JournalEntry &answer : answers) {
        EXPECT(is_pass(restarted.offer(answer.auction, 50, 6000), pacer_Pass_already_entered));
        if (answer.kind == win) EXPECT(restarted.record_win(answer.auction, 20) == pacer_Receipt_repeated);
        if (answer.kind != loss) continue;

        EXPECT(is_journaled(loss, answer.auction));
        EXPECT(restarted.record_loss(answer.auction) ==
               (is_journaled(win, answer.auction) ? pacer_Receipt_conflicting : pacer_Receipt_repeated));
      }
    }
  }
}

static void test_a_restart_keeps_the_books_and_the_rate() {
  std::vector<JournalEntry> journal;
  {
    Bidder first(flat_campaign(), save_to(journal));
    for (uint64_t auction = 0; auction < 4; auction++) first.offer(auction, 50, 50'000);
    first.record_win(0, 40);
    first.record_loss(1);
  }

  Bidder second(flat_campaign(), nullptr, journal);
  EXPECT(has_totals(second, 40, 100));
  EXPECT(second.record_win(0, 40) == pacer_Receipt_repeated);
  EXPECT(is_bid(second.offer(4, 50, 50'009), 50));
  EXPECT(is_pass(second.offer(5, 11, 50'009), pacer_Pass_at_max_rate));
}

static void test_a_restart_under_a_lower_cap_and_rate() {
  std::vector<JournalEntry> journal;
  Bidder first(roomy_campaign(), save_to(journal));
  EXPECT(is_bid(first.offer(1, 600, 0), 600) && first.record_loss(1) == pacer_Receipt_accepted);
  EXPECT(is_bid(first.offer(2, 500, 10), 500));

  pacer_Campaign poorer = roomy_campaign();
  poorer.budget = 599;
  EXPECT(refusal(poorer, journal) == "journal entry 0 doesn't fit");

  pacer_Campaign slower = roomy_campaign();
  slower.max_bid = 100;
  slower.max_per_window = 300;
  EXPECT(refusal(slower, journal) == "");
  Bidder second(slower, nullptr, journal);
  EXPECT(has_totals(second, 0, 500) && second.totals().available == 500);
  EXPECT(is_pass(second.offer(3, 250, 109), pacer_Pass_at_max_rate));
  EXPECT(is_bid(second.offer(3, 250, 110), 100));
  EXPECT(second.record_win(2, 450) == pacer_Receipt_accepted);
  EXPECT(has_totals(second, 450, 100) && second.totals().available == 450);
}

static void test_a_restart_under_a_lower_share() {
  pacer_Campaign campaign = roomy_campaign();
  campaign.least_share = campaign.starting_share = 5000;
  std::vector<JournalEntry> journal;
  Bidder first(campaign, save_to(journal));
  EXPECT(is_bid(first.offer(1, 1000, 0), 500));

  campaign.least_share = campaign.starting_share = 1000;
  Bidder second(campaign, nullptr, journal);
  EXPECT(second.share() == 1000 && has_totals(second, 0, 500) && second.totals().available == 500);
  EXPECT(is_bid(second.offer(2, 1000, 0), 100));
  EXPECT(second.record_win(1, 500) == pacer_Receipt_accepted);
  EXPECT(has_totals(second, 500, 100) && second.totals().available == 400);
}

static void test_a_restart_keeps_late_wins_and_the_overrun() {
  for (int64_t price : {300, 600}) {
    std::vector<JournalEntry> journal;
    Bidder bidder(roomy_campaign(), save_to(journal));
    auto both_have = [&](int64_t spent, int64_t reserved, int64_t available, int64_t overrun) {
      Bidder restarted(roomy_campaign(), nullptr, journal);
      return has_totals(bidder, spent, reserved, overrun) && bidder.totals().available == available &&
             has_totals(restarted, spent, reserved, overrun) && restarted.totals().available == available &&
             restarted.record_win(1, 500) == pacer_Receipt_repeated;
    };

    EXPECT(is_bid(bidder.offer(1, 600, 0), 600) && bidder.record_loss(1) == pacer_Receipt_accepted);
    EXPECT(is_bid(bidder.offer(2, 600, 200), 600) && is_bid(bidder.offer(3, 600, 400), 400));
    EXPECT(bidder.record_win(1, 500) == pacer_Receipt_accepted && both_have(0, 1000, 0, 500));
    EXPECT(is_pass(bidder.offer(4, 50, 600), pacer_Pass_out_of_budget) && both_have(0, 1000, 0, 500));
    EXPECT(bidder.record_loss(3) == pacer_Receipt_accepted && both_have(400, 600, 0, 100));
    EXPECT(bidder.record_win(2, price) == pacer_Receipt_accepted);
    EXPECT(price == 300 ? both_have(800, 0, 200, 0) : both_have(1000, 0, 0, 100));
  }
}

static void test_a_restart_takes_the_budgets_in_their_turn() {
  std::vector<JournalEntry> journal;
  Bidder first(roomy_campaign(), save_to(journal));
  EXPECT(first.set_budget(2000));
  for (uint64_t auction : {0, 1, 2}) EXPECT(is_bid(first.offer(auction, 600, auction * 100), 600));
  EXPECT(first.record_loss(0) == pacer_Receipt_accepted && first.record_loss(1) == pacer_Receipt_accepted);
  EXPECT(first.record_win(2, 250) == pacer_Receipt_accepted);
  EXPECT(first.set_budget(500) && !first.set_budget(-1) && !first.set_budget(249));
  EXPECT(first.budget() == 500 && journal.size() == 8);

  Bidder second(roomy_campaign(), nullptr, journal);
  EXPECT(second.budget() == 500 && has_totals(second, 250, 0) && second.totals().available == 250);
  EXPECT(is_bid(second.offer(3, 600, 300), 250));
}

static void test_a_restart_keeps_a_top_up_that_left_an_overrun() {
  using enum JournalEntry::Kind;
  std::vector<JournalEntry> journal = {{bid, 1, 600}, {loss, 1},     {bid, 2, 600},
                                       {bid, 3, 400}, {win, 1, 500}, {budget, 0, 1200}};
  Bidder restarted(roomy_campaign(), nullptr, journal);
  EXPECT(restarted.budget() == 1200 && has_totals(restarted, 200, 1000, 300));

  // From here, 1,200 would be a cut that causes the overrun.
  pacer_Campaign richer = roomy_campaign();
  richer.budget = 1500;
  EXPECT(refusal(richer, journal) == "journal entry 5 doesn't fit");
}

static void test_a_restart_under_a_higher_budget_isnt_journaled() {
  std::vector<JournalEntry> journal;
  Bidder first(roomy_campaign(), save_to(journal));
  EXPECT(bids_and_wins(first, 1, 300, 0));

  pacer_Campaign richer = roomy_campaign();
  richer.budget = 2000;
  Bidder second(richer, save_to(journal), journal);
  EXPECT(bids_and_wins(second, 2, 600, 100) && bids_and_wins(second, 3, 600, 200));

  EXPECT(has_totals(Bidder(richer, nullptr, journal), 1500, 0));
  EXPECT(refusal(roomy_campaign(), journal) == "journal entry 4 doesn't fit");
}

static void test_a_journaled_budget_undoes_a_restart_under_a_lower_one() {
  std::vector<JournalEntry> journal;
  Bidder first(roomy_campaign(), save_to(journal));
  EXPECT(bids_and_wins(first, 1, 300, 0));

  pacer_Campaign poorer = roomy_campaign();
  poorer.budget = 400;
  Bidder cut(poorer, nullptr, journal);
  EXPECT(cut.budget() == 400 && is_bid(cut.offer(2, 600, 100), 100));

  EXPECT(first.set_budget(1000));
  Bidder uncut(poorer, nullptr, journal);
  EXPECT(uncut.budget() == 1000 && is_bid(uncut.offer(2, 600, 100), 600));
}

static void test_a_restart_keeps_a_jump_in_the_time() {
  pacer_Campaign campaign = roomy_campaign();
  campaign.budget = 10'000;
  std::vector<JournalEntry> journal;
  Bidder first(campaign, save_to(journal));
  EXPECT(is_bid(first.offer(1, 600, 999'999), 600));
  pacer_Decision earlier = first.offer(2, 400, 1);
  EXPECT(is_bid(earlier, 400) && earlier.bid.placed_at_ms == 999'999);
  EXPECT(first.record_win(1, 600) == pacer_Receipt_accepted);
  EXPECT(first.record_win(2, 400) == pacer_Receipt_accepted);
  EXPECT(is_pass(first.offer(3, 100, 500'000), pacer_Pass_at_max_rate));

  Bidder second(campaign, nullptr, journal);
  EXPECT(is_pass(second.offer(3, 100, 500'000), pacer_Pass_at_max_rate));
}

static void test_a_budget_that_cant_be_journaled_stops_the_bidder() {
  int writes = 0;
  Bidder bidder(roomy_campaign(), [&](const JournalEntry &) {
    if (writes++ == 0) throw std::runtime_error("disk full");
  });
  EXPECT(throws([&] { (void)bidder.set_budget(2000); }));
  EXPECT(throws([&] { bidder.offer(1, 600, 0); }));
  EXPECT(throws([&] { (void)bidder.set_budget(3000); }) && writes == 1);
}

static void test_a_new_budget_doesnt_read_the_servers_traffic_again() {
  int64_t traffic[] = {1, 2};
  pacer_Campaign campaign = roomy_campaign();
  campaign.traffic = {traffic, 2, 0};
  campaign.lead_ms = 500'000;
  Bidder bidder(campaign);
  traffic[0] = 100;
  EXPECT(bidder.set_budget(900));
  EXPECT(is_pass(bidder.offer(1, 301, 0), pacer_Pass_ahead_of_curve) && is_bid(bidder.offer(1, 300, 0), 300));
}

int main() {
  test_bids_and_late_notices();
  test_a_bid_under_its_floor_isnt_placed_or_journaled();
  test_wild_numbers_are_answered();
  test_bad_setups_are_refused();
  test_bad_settings_are_refused_in_order();
  test_a_history_that_doesnt_fit_is_refused();
  test_the_journal_has_the_time_that_a_bid_was_counted_at();
  test_a_bid_that_cant_be_journaled_isnt_returned();
  test_the_journal_has_every_answer_whichever_write_fails();
  test_a_bid_thats_saved_by_a_failed_write_stays_reserved_until_its_loss();
  test_a_restart_survives_one_failed_write();
  test_a_restart_keeps_the_books_and_the_rate();
  test_a_restart_under_a_lower_cap_and_rate();
  test_a_restart_under_a_lower_share();
  test_a_restart_keeps_late_wins_and_the_overrun();
  test_a_restart_takes_the_budgets_in_their_turn();
  test_a_restart_keeps_a_top_up_that_left_an_overrun();
  test_a_restart_under_a_higher_budget_isnt_journaled();
  test_a_journaled_budget_undoes_a_restart_under_a_lower_one();
  test_a_restart_keeps_a_jump_in_the_time();
  test_a_budget_that_cant_be_journaled_stops_the_bidder();
  test_a_new_budget_doesnt_read_the_servers_traffic_again();
  std::puts("bidder_test: passed");
}
