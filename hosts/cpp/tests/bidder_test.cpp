// Tests Bidder's plain calls, and the campaigns that it refuses.
#include "helpers.hpp"

static void test_bids_and_late_notices() {
  Bidder bidder(flat_campaign());
  EXPECT(is_bid(bidder.offer(1, 30, 0), 30));
  EXPECT(is_bid(bidder.offer(2, 99, 0), 50));
  EXPECT(is_pass(bidder.offer(3, 21, 0), pacer_Pass_ahead_of_curve));
  EXPECT(has_totals(bidder, 0, 80));

  EXPECT(bidder.record_loss(2) == pacer_Receipt_accepted);
  EXPECT(bidder.record_win(1, 25) == pacer_Receipt_accepted);
  EXPECT(bidder.record_win(1, 25) == pacer_Receipt_repeated);
  EXPECT(bidder.record_loss(1) == pacer_Receipt_conflicting);
  EXPECT(has_totals(bidder, 25, 0));
  EXPECT(bidder.record_win(2, 25) == pacer_Receipt_accepted);
  EXPECT(has_totals(bidder, 50, 0));
}

static void test_a_bid_under_its_floor_isnt_placed_or_journaled() {
  std::vector<JournalEntry> journal;
  Bidder bidder(flat_campaign(), save_to(journal));
  EXPECT(is_pass(bidder.offer(1, 30, 0, 31), pacer_Pass_below_floor) && journal.empty());
  EXPECT(is_bid(bidder.offer(1, 30, 0, 30), 30) && journal.size() == 1);
}

// A server may have logged these.
static_assert(pacer_Pass_ahead_of_curve == 4 && pacer_Pass_at_max_rate == 5);
static_assert(int(JournalEntry::Kind::loss) == 2);

static void test_wild_numbers_are_answered() {
  Bidder bidder(flat_campaign());
  EXPECT(is_pass(bidder.offer(1, 30, INT64_MAX), pacer_Pass_outside_day));
  EXPECT(is_pass(bidder.offer(1, INT64_MIN, 0), pacer_Pass_low_value));
  EXPECT(is_bid(bidder.offer(UINT64_MAX, INT64_MAX, 0), 50));
  EXPECT(bidder.record_win(UINT64_MAX, INT64_MIN) == pacer_Receipt_bad_price);
  EXPECT(bidder.record_win(7, 1) == pacer_Receipt_unknown_auction);
}

static void test_a_new_budget_doesnt_read_the_servers_traffic_again() {
  int64_t traffic[] = {1, 2};
  pacer_Campaign campaign = roomy_campaign();
  campaign.traffic = {traffic, 2, 0};
  campaign.lead_ms = 500'000;
  Bidder bidder(campaign);
  traffic[0] = 100;
  EXPECT(bidder.set_budget(900));
  EXPECT(is_pass(bidder.offer(1, 301, 0), pacer_Pass_ahead_of_curve) && is_bid(bidder.offer(1, 300, 0), 300));
}

static void test_bad_setups_are_refused() {
  pacer_Campaign campaign = flat_campaign();
  EXPECT(refusal(campaign, {{JournalEntry::Kind::bid, 1, 30, 0}, {JournalEntry::Kind::win, 2, 5}}) ==
         "journal entry 1 doesn't fit");
  campaign.least_share = 1;
  EXPECT(refusal(campaign) == "least_share or starting_share is out of range");
  campaign.traffic = {};
  EXPECT(refusal(campaign) == "traffic has a negative weight or an unusable total");
}

static void test_bad_settings_are_refused_in_order() {
  const pacer_Campaign good = roomy_campaign();
  int64_t no_traffic[] = {0};
  pacer_Campaign campaign = good;
  campaign.budget = -1;
  campaign.max_bid = campaign.window_ms = campaign.ends_at_ms = 0;
  campaign.lead_ms = campaign.starting_threshold = 0;
  campaign.traffic = {no_traffic, 1, 0};

  EXPECT(refusal(campaign) == "budget is negative");
  campaign.budget = good.budget;
  EXPECT(refusal(campaign) == "max_bid isn't positive");
  campaign.max_bid = good.max_bid;
  EXPECT(refusal(campaign) == "max_per_window or window_ms isn't positive");
  campaign.window_ms = good.window_ms;
  EXPECT(refusal(campaign) == "the day starts before 0 or doesn't end after it starts");
  campaign.ends_at_ms = good.ends_at_ms;
  EXPECT(refusal(campaign) == "lead_ms isn't positive");
  campaign.lead_ms = good.lead_ms;
  EXPECT(refusal(campaign) == "starting_threshold isn't positive");
  campaign.starting_threshold = good.starting_threshold;
  EXPECT(refusal(campaign) == "traffic has a negative weight or an unusable total");
}

int main() {
  test_bids_and_late_notices();
  test_a_bid_under_its_floor_isnt_placed_or_journaled();
  test_wild_numbers_are_answered();
  test_a_new_budget_doesnt_read_the_servers_traffic_again();
  test_bad_setups_are_refused();
  test_bad_settings_are_refused_in_order();
  std::puts("bidder_test: passed");
}
