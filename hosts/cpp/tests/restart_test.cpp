// Tests a Bidder that's made from an earlier one's journal.
#include "helpers.hpp"

// Whether an opportunity gets a bid of its whole value, and a win at that price is accepted.
static bool bids_and_wins(Bidder &bidder, uint64_t auction, int64_t value, int64_t now_ms) {
  return is_bid(bidder.offer(auction, value, now_ms), value) &&
         bidder.record_win(auction, value) == pacer_Receipt_accepted;
}

static void test_a_restart_keeps_the_books_and_the_rate() {
  std::vector<JournalEntry> journal;
  {
    Bidder first(flat_campaign(), save_to(journal));
    for (uint64_t auction = 0; auction < 4; auction++) first.offer(auction, 50, 50'000);
    first.record_win(0, 40);
    first.record_loss(1);
  }

  Bidder second(flat_campaign(), nullptr, journal);
  EXPECT(has_totals(second, 40, 100));
  EXPECT(second.record_win(0, 40) == pacer_Receipt_repeated);
  EXPECT(is_bid(second.offer(4, 50, 50'009), 50));
  EXPECT(is_pass(second.offer(5, 11, 50'009), pacer_Pass_at_max_rate));
}

static void test_a_restart_keeps_late_wins_and_the_overrun() {
  for (int64_t price : {300, 600}) {
    std::vector<JournalEntry> journal;
    Bidder bidder(roomy_campaign(), save_to(journal));
    auto both_have = [&](int64_t spent, int64_t reserved, int64_t available, int64_t overrun) {
      Bidder restarted(roomy_campaign(), nullptr, journal);
      return has_totals(bidder, spent, reserved, overrun) && bidder.totals().available == available &&
             has_totals(restarted, spent, reserved, overrun) && restarted.totals().available == available &&
             restarted.record_win(1, 500) == pacer_Receipt_repeated;
    };

    EXPECT(is_bid(bidder.offer(1, 600, 0), 600) && bidder.record_loss(1) == pacer_Receipt_accepted);
    EXPECT(is_bid(bidder.offer(2, 600, 200), 600) && is_bid(bidder.offer(3, 600, 400), 400));
    EXPECT(bidder.record_win(1, 500) == pacer_Receipt_accepted && both_have(0, 1000, 0, 500));
    EXPECT(is_pass(bidder.offer(4, 50, 600), pacer_Pass_out_of_budget) && both_have(0, 1000, 0, 500));
    EXPECT(bidder.record_loss(3) == pacer_Receipt_accepted && both_have(400, 600, 0, 100));
    EXPECT(bidder.record_win(2, price) == pacer_Receipt_accepted);
    EXPECT(price == 300 ? both_have(800, 0, 200, 0) : both_have(1000, 0, 0, 100));
  }
}

static void test_a_restart_keeps_a_jump_in_the_time() {
  pacer_Campaign campaign = roomy_campaign();
  campaign.budget = 10'000;
  std::vector<JournalEntry> journal;
  Bidder first(campaign, save_to(journal));
  EXPECT(is_bid(first.offer(1, 600, 999'999), 600));
  pacer_Decision earlier = first.offer(2, 400, 1);
  EXPECT(is_bid(earlier, 400) && earlier.bid.placed_at_ms == 999'999);
  EXPECT(first.record_win(1, 600) == pacer_Receipt_accepted);
  EXPECT(first.record_win(2, 400) == pacer_Receipt_accepted);
  EXPECT(is_pass(first.offer(3, 100, 500'000), pacer_Pass_at_max_rate));

  Bidder second(campaign, nullptr, journal);
  EXPECT(is_pass(second.offer(3, 100, 500'000), pacer_Pass_at_max_rate));
}

static void test_a_history_that_doesnt_fit_is_refused() {
  using enum JournalEntry::Kind;
  const JournalEntry bad_entries[] = {{bid, 1, 30, 10}, {bid, 2, 99'981, 10}, {bid, 2, 30, 9},
                                      {win, 1, 20},     {win, 1, 21},         {loss, 1},
                                      {loss, 2},        {budget, 0, 19},      {budget, 0, -1}};
  for (const JournalEntry &bad : bad_entries) {
    EXPECT(refusal(flat_campaign(), {{bid, 1, 30, 10}, {win, 1, 20}, bad}) ==
           "journal entry 2 doesn't fit");
  }
}

static void test_a_restart_under_a_lower_cap_and_rate() {
  std::vector<JournalEntry> journal;
  Bidder first(roomy_campaign(), save_to(journal));
  EXPECT(is_bid(first.offer(1, 600, 0), 600) && first.record_loss(1) == pacer_Receipt_accepted);
  EXPECT(is_bid(first.offer(2, 500, 10), 500));

  pacer_Campaign poorer = roomy_campaign();
  poorer.budget = 599;
  EXPECT(refusal(poorer, journal) == "journal entry 0 doesn't fit");

  pacer_Campaign slower = roomy_campaign();
  slower.max_bid = 100;
  slower.max_per_window = 300;
  EXPECT(refusal(slower, journal) == "");
  Bidder second(slower, nullptr, journal);
  EXPECT(has_totals(second, 0, 500) && second.totals().available == 500);
  EXPECT(is_pass(second.offer(3, 250, 109), pacer_Pass_at_max_rate));
  EXPECT(is_bid(second.offer(3, 250, 110), 100));
  EXPECT(second.record_win(2, 450) == pacer_Receipt_accepted);
  EXPECT(has_totals(second, 450, 100) && second.totals().available == 450);
}

static void test_a_restart_under_a_lower_share() {
  pacer_Campaign campaign = roomy_campaign();
  campaign.least_share = campaign.starting_share = 5000;
  std::vector<JournalEntry> journal;
  Bidder first(campaign, save_to(journal));
  EXPECT(is_bid(first.offer(1, 1000, 0), 500));

  campaign.least_share = campaign.starting_share = 1000;
  Bidder second(campaign, nullptr, journal);
  EXPECT(second.share() == 1000 && has_totals(second, 0, 500) && second.totals().available == 500);
  EXPECT(is_bid(second.offer(2, 1000, 0), 100));
  EXPECT(second.record_win(1, 500) == pacer_Receipt_accepted);
  EXPECT(has_totals(second, 500, 100) && second.totals().available == 400);
}

static void test_a_restart_takes_the_budgets_in_their_turn() {
  std::vector<JournalEntry> journal;
  Bidder first(roomy_campaign(), save_to(journal));
  EXPECT(first.set_budget(2000));
  for (uint64_t auction : {0, 1, 2}) EXPECT(is_bid(first.offer(auction, 600, auction * 100), 600));
  EXPECT(first.record_loss(0) == pacer_Receipt_accepted && first.record_loss(1) == pacer_Receipt_accepted);
  EXPECT(first.record_win(2, 250) == pacer_Receipt_accepted);
  EXPECT(first.set_budget(500) && !first.set_budget(-1) && !first.set_budget(249));
  EXPECT(first.budget() == 500 && journal.size() == 8);

  Bidder second(roomy_campaign(), nullptr, journal);
  EXPECT(second.budget() == 500 && has_totals(second, 250, 0) && second.totals().available == 250);
  EXPECT(is_bid(second.offer(3, 600, 300), 250));
}

static void test_a_restart_keeps_a_top_up_that_left_an_overrun() {
  using enum JournalEntry::Kind;
  std::vector<JournalEntry> journal = {{bid, 1, 600}, {loss, 1},     {bid, 2, 600},
                                       {bid, 3, 400}, {win, 1, 500}, {budget, 0, 1200}};
  Bidder restarted(roomy_campaign(), nullptr, journal);
  EXPECT(restarted.budget() == 1200 && has_totals(restarted, 200, 1000, 300));

  // From here, 1,200 would be a cut that causes the overrun.
  pacer_Campaign richer = roomy_campaign();
  richer.budget = 1500;
  EXPECT(refusal(richer, journal) == "journal entry 5 doesn't fit");
}

static void test_a_restart_under_a_higher_budget_isnt_journaled() {
  std::vector<JournalEntry> journal;
  Bidder first(roomy_campaign(), save_to(journal));
  EXPECT(bids_and_wins(first, 1, 300, 0));

  pacer_Campaign richer = roomy_campaign();
  richer.budget = 2000;
  Bidder second(richer, save_to(journal), journal);
  EXPECT(bids_and_wins(second, 2, 600, 100) && bids_and_wins(second, 3, 600, 200));

  EXPECT(has_totals(Bidder(richer, nullptr, journal), 1500, 0));
  EXPECT(refusal(roomy_campaign(), journal) == "journal entry 4 doesn't fit");
}

static void test_a_journaled_budget_undoes_a_restart_under_a_lower_one() {
  std::vector<JournalEntry> journal;
  Bidder first(roomy_campaign(), save_to(journal));
  EXPECT(bids_and_wins(first, 1, 300, 0));

  pacer_Campaign poorer = roomy_campaign();
  poorer.budget = 400;
  Bidder cut(poorer, nullptr, journal);
  EXPECT(cut.budget() == 400 && is_bid(cut.offer(2, 600, 100), 100));

  EXPECT(first.set_budget(1000));
  Bidder uncut(poorer, nullptr, journal);
  EXPECT(uncut.budget() == 1000 && is_bid(uncut.offer(2, 600, 100), 600));
}

int main() {
  test_a_restart_keeps_the_books_and_the_rate();
  test_a_restart_keeps_late_wins_and_the_overrun();
  test_a_restart_keeps_a_jump_in_the_time();
  test_a_history_that_doesnt_fit_is_refused();
  test_a_restart_under_a_lower_cap_and_rate();
  test_a_restart_under_a_lower_share();
  test_a_restart_takes_the_budgets_in_their_turn();
  test_a_restart_keeps_a_top_up_that_left_an_overrun();
  test_a_restart_under_a_higher_budget_isnt_journaled();
  test_a_journaled_budget_undoes_a_restart_under_a_lower_one();
  std::puts("restart_test: passed");
}
