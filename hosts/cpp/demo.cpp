// Runs a $1,000 campaign against a simulated exchange for a day, with an outage from 09:00 to 11:00.
// It audits the pacer from the exchange's side, and exits with 1 if a rule was broken.
//
// With --late-wins there's no outage, but the server gives up on a tenth of the wins and reports
// them as losses, five minutes before their notices come.
//
// Usage: demo [--late-wins] [THOUSANDS_OF_OPPORTUNITIES]
#include <algorithm>
#include <cmath>
#include <cstdio>
#include <cstdlib>
#include <numeric>
#include <optional>
#include <random>
#include <string_view>

#include "bidder.hpp"

constexpr int64_t dollar = 1'000'000;
constexpr int hour = 3600, day = 24 * hour;
constexpr int outage_start = 9 * hour, outage_end = 11 * hour;
constexpr int max_notice_delay = 60, late_win_delay = 300, window = 600;
constexpr int last_notice = day + max_notice_delay + late_win_delay;

static int64_t traffic[24] = {3,  2,  1, 1, 1,  2,  4,  6,  8,  9,  9, 10,
                              11, 10, 9, 9, 10, 11, 13, 14, 13, 10, 7, 4};
static const int64_t total_traffic = std::accumulate(traffic, traffic + 24, int64_t{0});

static const pacer_Campaign campaign = {.budget = 1000 * dollar,
                                        .max_bid = dollar / 50,
                                        .max_per_window = 20 * dollar,
                                        .window_ms = window * 1000,
                                        .starts_at_ms = 0,
                                        .ends_at_ms = day * 1000,
                                        .traffic = {traffic, 24, 0},
                                        .lead_ms = 15 * 60'000,
                                        .starting_threshold = 1,
                                        .expected_bids = 500'000,
                                        .least_share = 0,
                                        .starting_share = 0};

static void audit(bool is_true, const char *rule) {
  if (is_true) return;
  std::fprintf(stderr, "broken: %s\n", rule);
  std::exit(1);
}

// Runs second-price auctions. Its notices are late, and one in ten is sent twice.
class Exchange {
 public:
  explicit Exchange(bool has_late_wins) : has_late_wins_(has_late_wins) {}

  void run_auction(Bidder &bidder, int second) {
    uint64_t auction = ++auctions;
    double quality = normal_(rng_);
    int64_t value = price_of(quality);
    pacer_Decision decision = bidder.offer(auction, value, second * 1000);
    if (decision.kind != pacer_Decision_bid) return;

    bids++;
    audit(decision.bid.amount <= std::min(value, campaign.max_bid), "a bid is capped");
    Notice notice = {auction, std::nullopt};
    int64_t rival = price_of(1 + quality / 2 + normal_(rng_));
    if (decision.bid.amount >= rival) notice.price = rival;
    billed_[second] += notice.price.value_or(0);

    if (has_late_wins_ && notice.price && rng_() % 10 == 0) {
      int gave_up = second + 1 + rng_() % max_notice_delay;
      notices_[gave_up].push_back({auction, std::nullopt});
      notices_[gave_up + late_win_delay].push_back(notice);
      return;
    }

    for (int copies = rng_() % 10 == 0 ? 2 : 1; copies > 0; copies--) {
      notices_[second + 1 + rng_() % max_notice_delay].push_back(notice);
    }
  }

  void deliver_notices(Bidder &bidder, int second) {
    for (; delivered_ <= second; delivered_++) {
      for (const Notice &notice : std::exchange(notices_[delivered_], {})) {
        pacer_Receipt receipt = notice.price ? bidder.record_win(notice.auction, *notice.price)
                                             : bidder.record_loss(notice.auction);
        audit(receipt == pacer_Receipt_accepted || receipt == pacer_Receipt_repeated,
              "a true notice is taken");
      }
    }
  }

  int64_t billed(int from, int to) const {
    return std::accumulate(billed_.begin() + from, billed_.begin() + to, int64_t{0});
  }

  uint64_t auctions = 0, bids = 0;

 private:
  struct Notice {
    uint64_t auction;
    std::optional<int64_t> price;
  };

  static int64_t price_of(double quality) { return std::llround(4000 * std::exp(quality * 0.6)); }

  bool has_late_wins_;
  std::mt19937_64 rng_{7};
  std::normal_distribution<double> normal_;
  std::vector<std::vector<Notice>> notices_{last_notice + 1};
  std::vector<int64_t> billed_ = std::vector<int64_t>(day);
  int delivered_ = 0;
};

static double dollars(int64_t money) { return double(money) / dollar; }

static void print_hour(const Bidder &bidder, int hours) {
  int64_t traffic_so_far = std::accumulate(traffic, traffic + hours, int64_t{0});
  pacer_Totals totals = bidder.totals();
  std::printf("%02d:00 %8.2f %8.2f %9.2f %10.4f\n", hours,
              dollars(campaign.budget * traffic_so_far / total_traffic), dollars(totals.spent),
              dollars(totals.reserved), dollars(bidder.threshold()));
}

int main(int argc, char **argv) {
  bool has_late_wins = argc > 1 && std::string_view(argv[1]) == "--late-wins";
  if (has_late_wins) argc--, argv++;
  char *end = nullptr;
  double thousands = argc > 1 ? std::strtod(argv[1], &end) : 5000;
  if (argc > 2 || (end && *end) || !(thousands > 0 && std::isfinite(thousands))) {
    std::fputs("usage: demo [--late-wins] [THOUSANDS_OF_OPPORTUNITIES]\n", stderr);
    return 2;
  }

  Bidder bidder(campaign);
  Exchange exchange(has_late_wins);
  double waiting = 0;
  std::puts(" time    curve    spent  reserved  threshold");
  for (int second = 0; second < day; second++) {
    if (has_late_wins || second < outage_start || second >= outage_end) {
      exchange.deliver_notices(bidder, second);
      waiting += thousands * 1000 * traffic[second / hour] / total_traffic / hour;
      for (; waiting >= 1; waiting--) exchange.run_auction(bidder, second);
    }
    if ((second + 1) % hour == 0) print_hour(bidder, (second + 1) / hour);
  }
  exchange.deliver_notices(bidder, last_notice);

  int64_t billed = exchange.billed(0, day), busiest = 0;
  for (int start = 0; start + window <= day; start++) {
    busiest = std::max(busiest, exchange.billed(start, start + window));
  }

  std::printf("%llu opportunities, %llu bids, $%.2f spent\n", (unsigned long long)exchange.auctions,
              (unsigned long long)exchange.bids, dollars(billed));
  std::printf("The busiest ten minutes cost $%.2f of the $%.2f allowed\n", dollars(busiest),
              dollars(campaign.max_per_window));
  pacer_Totals totals = bidder.totals();
  if (totals.overrun > 0) std::printf("The bill overran the budget by $%.2f\n", dollars(totals.overrun));
  audit(billed == totals.spent + totals.overrun && totals.reserved == 0, "the books match the bill");

  // A late win's money may have gone to other bids by the time that it's known.
  if (has_late_wins) return 0;
  audit(billed <= campaign.budget, "the budget is kept");
  audit(busiest <= campaign.max_per_window, "the maximum rate is kept");
}
