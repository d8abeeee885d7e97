// Tests that the budget gets used on real days of millions of offers, which need the built library.
// A day that can be scaled down belongs in tests/spending.tests, under the same heading.
#include <algorithm>
#include <cmath>
#include <deque>

#include "helpers.hpp"

constexpr int64_t minute = 60'000, hour = 60 * minute, day = 24 * hour;

static pacer_Campaign usual_campaign() {
  static int64_t traffic[] = {1};
  return {.budget = 1'000'000'000,
          .max_bid = 20'000,
          .max_per_window = 20'000'000,
          .window_ms = 10 * minute,
          .starts_at_ms = 0,
          .ends_at_ms = day,
          .traffic = {traffic, 1, 0},
          .lead_ms = 15 * minute,
          .starting_threshold = 1,
          .expected_bids = 0,
          .least_share = 0,
          .starting_share = 0};
}

static int64_t ordinary_value(int64_t index) { return 1 + index * 7919 % 10'000; }

// Every bid wins at once, and costs its amount, up to `max_price`.
struct Market {
  explicit Market(const pacer_Campaign &campaign) : bidder(campaign) {}

  void offer(int64_t now, int64_t value) {
    pacer_Decision decision = bidder.offer(now, value, now);
    offers++;
    too_low += is_pass(decision, pacer_Pass_low_value);
    if (decision.kind != pacer_Decision_bid) return;
    EXPECT(bidder.record_win(now, std::min(decision.bid.amount, max_price)) == pacer_Receipt_accepted);
  }

  void offer_ordinary(int64_t from, int64_t until) {
    for (int64_t now = from; now < until; now += 10) offer(now, ordinary_value(now / 10));
  }

  int64_t percent_spent() const { return bidder.totals().spent * 100 / bidder.budget(); }

  Bidder bidder;
  int64_t max_price = INT64_MAX;
  int64_t offers = 0, too_low = 0;
};

// Flat prices

static void test_a_flat_price_under_a_short_window(int64_t rate, bool has_outage) {
  pacer_Campaign campaign = usual_campaign();
  campaign.budget = 864'000'000;
  campaign.max_bid = campaign.window_ms = 1000;
  campaign.max_per_window = rate;
  Market market(campaign);
  for (int64_t now = 0; now < day; now += 10) {
    if (!has_outage || now < 9 * hour || now >= 18 * hour) market.offer(now, 1000);
  }
  EXPECT(market.percent_spent() >= 99);
}

// Spells and silences

static void test_offers_in_one_minute_of_every_ten() {
  Market market(usual_campaign());
  for (int64_t start = 0; start < day; start += 10 * minute) {
    if (start == 12 * hour) EXPECT(market.percent_spent() >= 48);
    market.offer_ordinary(start, start + minute);
  }
  EXPECT(market.percent_spent() >= 98);
  EXPECT(market.too_low * 2 >= market.offers);
}

static void test_offers_in_one_minute_of_every_twenty() {
  Market market(usual_campaign());
  for (int64_t start = 0; start < day; start += 20 * minute) market.offer_ordinary(start, start + minute);
  EXPECT(market.percent_spent() >= 97);
}

// Closing time

static pacer_Campaign office_hours(int64_t lead_ms) {
  static int64_t traffic[24] = {0, 0, 0, 0, 0, 0, 0, 0, 0, 1, 1, 1, 1, 1, 1, 1, 1};
  pacer_Campaign campaign = usual_campaign();
  campaign.max_per_window = 200'000'000;
  campaign.traffic = {traffic, 24, 0};
  campaign.lead_ms = lead_ms;
  return campaign;
}

static void test_a_top_up_is_spent_by_closing_time(int64_t lead_ms, int64_t time, int64_t budget) {
  Market market(office_hours(lead_ms));
  market.offer_ordinary(9 * hour, time);
  EXPECT(market.bidder.set_budget(budget));
  market.offer_ordinary(time, 17 * hour);
  EXPECT(market.percent_spent() >= 99);
}

static void test_an_outage_is_made_up_by_closing_time() {
  Market market(office_hours(hour));
  market.offer_ordinary(9 * hour, 14 * hour);
  market.offer_ordinary(16 * hour, 17 * hour);
  EXPECT(market.percent_spent() >= 99);
}

// Floors

static void test_passes_for_a_floor_between_spells(bool has_floors) {
  pacer_Campaign campaign = usual_campaign();
  campaign.budget = 50'000'000;
  Market market(campaign);
  for (int64_t now = 0; now < day; now += 100) {
    if (now % (5 * minute) < 4000) {
      market.offer(now, ordinary_value(market.offers));
    } else if (has_floors && now % 1000 == 0) {
      int64_t before = market.bidder.threshold();
      pacer_Decision decision = market.bidder.offer(now, 30'000, now, 25'000);
      if (is_pass(decision, pacer_Pass_below_floor)) EXPECT(market.bidder.threshold() <= before);
    }
  }
  EXPECT(market.percent_spent() >= 99);
}

// Known shortfalls. README.md gives these figures, so change it too if the steering gets better.

static bool has_spent_about(const Bidder &bidder, double percent) {
  return std::abs(bidder.totals().spent * 100.0 / bidder.budget() - percent) < 0.5;
}

// One offer in each second is worth the whole budget, and only the rate caps its bid.
static void test_bids_too_big_for_the_curve_shut_out_the_rest(int64_t rate, double percent) {
  pacer_Campaign campaign = usual_campaign();
  campaign.max_bid = INT64_MAX;
  campaign.max_per_window = rate;
  campaign.window_ms = hour;
  Market market(campaign);
  market.max_price = 10'000;
  for (int64_t now = 0; now < day; now += 10) {
    market.offer(now, now % 1000 == 0 ? campaign.budget : ordinary_value(now / 10));
  }
  EXPECT(has_spent_about(market.bidder, percent));
}

// A rival bids 60% of each value, a win costs that, and notices take two minutes.
static void test_a_low_cap_can_keep_the_best_bids_from_winning(int64_t max_bid, double percent) {
  pacer_Campaign campaign = usual_campaign();
  campaign.max_bid = max_bid;
  Bidder bidder(campaign);
  std::deque<pacer_Bid> open;
  for (int64_t now = 0; now < day || !open.empty(); now += 10) {
    if (!open.empty() && open.front().placed_at_ms + 2 * minute <= now) {
      int64_t auction = open.front().placed_at_ms, rival = ordinary_value(auction / 10) * 6 / 10;
      EXPECT((open.front().amount >= rival ? bidder.record_win(auction, rival) : bidder.record_loss(auction)) ==
             pacer_Receipt_accepted);
      open.pop_front();
    }

    pacer_Decision decision = bidder.offer(now, ordinary_value(now / 10), now);
    if (decision.kind == pacer_Decision_bid) open.push_back(decision.bid);
  }
  EXPECT(has_spent_about(bidder, percent));
}

int main() {
  test_a_flat_price_under_a_short_window(15'000, /*has_outage=*/false);
  test_a_flat_price_under_a_short_window(12'000, /*has_outage=*/false);
  test_a_flat_price_under_a_short_window(30'000, /*has_outage=*/true);
  test_offers_in_one_minute_of_every_ten();
  test_offers_in_one_minute_of_every_twenty();
  test_a_top_up_is_spent_by_closing_time(15 * minute, 16 * hour + 45 * minute, 1'200'000'000);
  test_a_top_up_is_spent_by_closing_time(hour, 16 * hour, 2'000'000'000);
  test_an_outage_is_made_up_by_closing_time();
  test_passes_for_a_floor_between_spells(true);
  test_passes_for_a_floor_between_spells(false);
  test_bids_too_big_for_the_curve_shut_out_the_rest(100'000'000, /*percent=*/96);
  test_bids_too_big_for_the_curve_shut_out_the_rest(1'000'000'000, /*percent=*/2.6);
  test_a_low_cap_can_keep_the_best_bids_from_winning(20'000, /*percent=*/99.9);
  test_a_low_cap_can_keep_the_best_bids_from_winning(2'000, /*percent=*/88);
  std::puts("spending_test: passed");
}
