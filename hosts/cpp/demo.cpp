// Runs a $1,000 campaign against a simulated exchange for a day, with an outage from 09:00 to 11:00.
// It audits the pacer from the exchange's side, and exits with 1 if a rule was broken.
//
// Usage: demo [OPTIONS] [THOUSANDS_OF_OPPORTUNITIES]
//   --shares LEAST STARTING  Bids a share of the value, in ten-thousandths.
//   --first-price            A win costs its whole bid, and not the best rival's.
//   --floors                 Every auction has a floor of 90% of its value, which a win must pay.
//   --noon-budget DOLLARS    Sets the day's budget to this at noon.
//   --no-outage              The server stays up.
//   --late-wins              There's no outage, but the server gives up on a tenth of the wins and
//                            reports them as losses, five minutes before their notices come.
#include <algorithm>
#include <charconv>
#include <cmath>
#include <cstdio>
#include <cstdlib>
#include <numeric>
#include <optional>
#include <random>
#include <string_view>

#include "bidder.hpp"

constexpr int64_t dollar = 1'000'000;
constexpr int hour = 3600, day = 24 * hour;
constexpr int outage_start = 9 * hour, outage_end = 11 * hour;
constexpr int max_notice_delay = 60, late_win_delay = 300, window = 600;
constexpr int last_notice = day + max_notice_delay + late_win_delay;

static int64_t traffic[24] = {3,  2,  1, 1, 1,  2,  4,  6,  8,  9,  9, 10,
                              11, 10, 9, 9, 10, 11, 13, 14, 13, 10, 7, 4};
static const int64_t total_traffic = std::accumulate(traffic, traffic + 24, int64_t{0});

static const pacer_Campaign usual_day = {.budget = 1000 * dollar,
                                         .max_bid = dollar / 50,
                                         .max_per_window = 20 * dollar,
                                         .window_ms = window * 1000,
                                         .starts_at_ms = 0,
                                         .ends_at_ms = day * 1000,
                                         .traffic = {traffic, 24, 0},
                                         .lead_ms = 15 * 60'000,
                                         .starting_threshold = 1,
                                         .expected_bids = 500'000,
                                         .least_share = 0,
                                         .starting_share = 0};

struct Options {
  pacer_Campaign campaign = usual_day;
  double thousands = 5000;
  std::optional<int64_t> noon_budget;
  bool has_outage = true, has_late_wins = false, is_first_price = false, has_floors = false;
};

template <typename Number>
static bool parse(std::string_view text, Number &number) {
  auto [end, error] = std::from_chars(text.begin(), text.end(), number);
  return error == std::errc() && end == text.end();
}

static std::optional<Options> parse_options(int argc, char **argv) {
  Options options;
  for (int i = 1; i < argc; i++) {
    std::string_view arg = argv[i];
    if (arg == "--shares") {
      if (i + 2 >= argc || !parse(argv[++i], options.campaign.least_share) ||
          !parse(argv[++i], options.campaign.starting_share)) {
        return std::nullopt;
      }
      options.campaign.expected_bids = 5'000'000;
    } else if (arg == "--first-price") {
      options.is_first_price = true;
    } else if (arg == "--floors") {
      options.has_floors = true;
    } else if (arg == "--noon-budget") {
      int32_t whole_dollars;
      if (i + 1 >= argc || !parse(argv[++i], whole_dollars)) return std::nullopt;
      options.noon_budget = whole_dollars * dollar;
    } else if (arg == "--no-outage") {
      options.has_outage = false;
    } else if (arg == "--late-wins") {
      options.has_late_wins = true;
      options.has_outage = false;
    } else if (i + 1 < argc || !parse(arg, options.thousands)) {
      return std::nullopt;
    }
  }
  if (!(options.thousands > 0 && std::isfinite(options.thousands))) return std::nullopt;
  return options;
}

static void audit(bool is_true, const char *rule) {
  if (is_true) return;
  std::fprintf(stderr, "broken: %s\n", rule);
  std::exit(1);
}

// Runs the auctions. Its notices are late, and one in ten is sent twice.
class Exchange {
 public:
  explicit Exchange(const Options &options) : options_(options) {}

  void run_auction(Bidder &bidder, int second) {
    uint64_t auction = ++auctions;
    double quality = normal_(rng_);
    int64_t value = price_of(quality);
    int64_t floor = options_.has_floors ? value * 9 / 10 : 0, share = bidder.share();
    pacer_Decision decision = bidder.offer(auction, value, second * 1000, floor);
    if (decision.kind != pacer_Decision_bid) return;

    bids++;
    int64_t amount = decision.bid.amount;
    audit(amount <= std::min(value * share / 10'000, options_.campaign.max_bid), "a bid is capped");
    audit(amount >= floor, "a bid meets its floor");
    Notice notice = {auction, std::nullopt};
    int64_t rival = price_of(1 + quality / 2 + normal_(rng_));
    if (amount >= rival) {
      notice.price = options_.is_first_price ? amount : std::max(rival, floor);
      value_won += value;
    }
    billed_[second] += notice.price.value_or(0);

    if (options_.has_late_wins && notice.price && rng_() % 10 == 0) {
      int gave_up = second + 1 + rng_() % max_notice_delay;
      notices_[gave_up].push_back({auction, std::nullopt});
      notices_[gave_up + late_win_delay].push_back(notice);
      return;
    }

    for (int copies = rng_() % 10 == 0 ? 2 : 1; copies > 0; copies--) {
      notices_[second + 1 + rng_() % max_notice_delay].push_back(notice);
    }
  }

  void deliver_notices(Bidder &bidder, int second) {
    for (; delivered_ <= second; delivered_++) {
      for (const Notice &notice : std::exchange(notices_[delivered_], {})) {
        pacer_Receipt receipt = notice.price ? bidder.record_win(notice.auction, *notice.price)
                                             : bidder.record_loss(notice.auction);
        audit(receipt == pacer_Receipt_accepted || receipt == pacer_Receipt_repeated,
              "a true notice is taken");
      }
    }
  }

  int64_t billed(int from, int to) const {
    return std::accumulate(billed_.begin() + from, billed_.begin() + to, int64_t{0});
  }

  uint64_t auctions = 0, bids = 0;
  int64_t value_won = 0;

 private:
  struct Notice {
    uint64_t auction;
    std::optional<int64_t> price;
  };

  static int64_t price_of(double quality) { return std::llround(4000 * std::exp(quality * 0.6)); }

  Options options_;
  std::mt19937_64 rng_{7};
  std::normal_distribution<double> normal_;
  std::vector<std::vector<Notice>> notices_{last_notice + 1};
  std::vector<int64_t> billed_ = std::vector<int64_t>(day);
  int delivered_ = 0;
};

static double dollars(int64_t money) { return double(money) / dollar; }

static void print_hour(const Bidder &bidder, const pacer_Campaign &campaign, int hours) {
  int64_t traffic_so_far = std::accumulate(traffic, traffic + hours, int64_t{0});
  pacer_Totals totals = bidder.totals();
  std::printf("%02d:00 %8.2f %8.2f %9.2f %10.4f", hours,
              dollars(bidder.budget() * traffic_so_far / total_traffic), dollars(totals.spent),
              dollars(totals.reserved), dollars(bidder.threshold()));
  if (campaign.least_share > 0) std::printf(" %6lld", (long long)bidder.share());
  std::puts("");
}

static void run_day(const Options &options) {
  const pacer_Campaign &campaign = options.campaign;
  Bidder bidder(campaign);
  Exchange exchange(options);
  double waiting = 0;
  std::printf(" time    curve    spent  reserved  threshold%s\n", campaign.least_share > 0 ? "  share" : "");
  for (int second = 0; second < day; second++) {
    if (options.noon_budget && second == 12 * hour) {
      bool is_taken = bidder.set_budget(*options.noon_budget);
      std::printf("A budget of $%.2f was %s\n", dollars(*options.noon_budget), is_taken ? "set" : "refused");
    }
    if (!options.has_outage || second < outage_start || second >= outage_end) {
      exchange.deliver_notices(bidder, second);
      waiting += options.thousands * 1000 * traffic[second / hour] / total_traffic / hour;
      for (; waiting >= 1; waiting--) exchange.run_auction(bidder, second);
    }
    if ((second + 1) % hour == 0) print_hour(bidder, campaign, (second + 1) / hour);
  }
  exchange.deliver_notices(bidder, last_notice);

  int64_t billed = exchange.billed(0, day), busiest = 0;
  for (int start = 0; start + window <= day; start++) {
    busiest = std::max(busiest, exchange.billed(start, start + window));
  }

  std::printf("%llu opportunities, %llu bids, $%.2f spent\n", (unsigned long long)exchange.auctions,
              (unsigned long long)exchange.bids, dollars(billed));
  std::printf("The wins were worth $%.2f\n", dollars(exchange.value_won));
  std::printf("The busiest ten minutes cost $%.2f of the $%.2f allowed\n", dollars(busiest),
              dollars(campaign.max_per_window));
  pacer_Totals totals = bidder.totals();
  if (totals.overrun > 0) std::printf("The bill overran the budget by $%.2f\n", dollars(totals.overrun));
  audit(billed == totals.spent + totals.overrun && totals.reserved == 0, "the books match the bill");

  // A late win's money may have gone to other bids by the time that it's known.
  if (options.has_late_wins) return;
  audit(billed <= bidder.budget(), "the budget is kept");
  audit(busiest <= campaign.max_per_window, "the maximum rate is kept");
}

int main(int argc, char **argv) {
  std::optional<Options> options = parse_options(argc, argv);
  if (!options) {
    std::fputs("usage: demo [--shares LEAST STARTING] [--first-price] [--floors] [--no-outage]\n"
               "            [--late-wins] [--noon-budget DOLLARS] [THOUSANDS_OF_OPPORTUNITIES]\n", stderr);
    return 2;
  }

  try {
    run_day(*options);
  } catch (const std::invalid_argument &bad_campaign) {
    std::fprintf(stderr, "demo: %s\n", bad_campaign.what());
    return 2;
  }
}
