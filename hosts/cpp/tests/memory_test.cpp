// Tests that the table of bids holds millions, and that `expected_bids` keeps it from pausing an offer.
#include <sys/resource.h>

#include <atomic>
#include <cstdlib>

#include "helpers.hpp"

// The pause that `expected_bids` prevents is the table growing. Counting the library's allocations
// shows that exactly, where a timer would depend on the machine.
static std::atomic<int64_t> allocations = 0;

static const pacer_Allocator counting_allocator = {
    .allocate = [](size_t size) { return allocations++, std::malloc(size); },
    .allocate_zeros = [](size_t size) { return allocations++, std::calloc(1, size); },
    .resize = [](void *block, size_t size) { return allocations++, std::realloc(block, size); },
    .release = [](void *block) { std::free(block); }};

// Each bid comes with a pass. The notices come last, when the table is at its fullest.
static int64_t allocations_while_bidding(uint64_t bids, uint32_t expected_bids) {
  pacer_Campaign campaign = flat_campaign();
  campaign.budget = campaign.max_per_window = INT64_MAX;
  campaign.expected_bids = expected_bids;
  Bidder bidder(campaign);

  int64_t before = allocations;
  for (uint64_t auction = 0; auction < bids; auction++) {
    EXPECT(is_bid(bidder.offer(auction, 50, auction / 50), 50));
    EXPECT(is_pass(bidder.offer(bids + auction, 0, auction / 50), pacer_Pass_low_value));
  }
  for (uint64_t auction = 0; auction < bids; auction++) {
    EXPECT((auction % 2 == 0 ? bidder.record_win(auction, 2) : bidder.record_loss(auction)) ==
           pacer_Receipt_accepted);
  }
  return allocations - before;
}

static long page_faults() {
  rusage usage;
  EXPECT(getrusage(RUSAGE_SELF, &usage) == 0);
  return usage.ru_minflt;
}

static void test_a_win_is_remembered_after_five_million_more() {
  pacer_Campaign campaign = flat_campaign();
  campaign.budget = campaign.max_per_window = INT64_MAX;
  campaign.expected_bids = 1'000'000;
  Bidder bidder(campaign);
  for (uint64_t auction = 0; auction < 5'000'000; auction++) {
    EXPECT(is_bid(bidder.offer(auction, 50, auction / 50), 50));
    EXPECT(bidder.record_win(auction, 2) == pacer_Receipt_accepted);
  }

  EXPECT(bidder.record_win(0, 2) == pacer_Receipt_repeated);
  EXPECT(has_totals(bidder, 10'000'000, 0));
}

static void test_the_expected_bids_allocate_nothing() {
  for (uint32_t bids : {1, 8, 9, 64, 65, 1000, 65'536, 1'000'000}) {
    EXPECT(allocations_while_bidding(bids, bids) == 0);
    EXPECT(allocations_while_bidding(bids, 0) > 0);
  }
}

// An offer would also pause if it were left to fill in the table's index, which allocates nothing.
// That touches 32,768 new pages here, or 64 huge ones, where a bid needs about 3.
static void test_no_early_offer_builds_the_index() {
  pacer_Campaign campaign = flat_campaign();
  campaign.budget = campaign.max_per_window = INT64_MAX;
  campaign.expected_bids = 10'000'000;
  Bidder bidder(campaign);
  for (uint64_t auction = 0; auction < 10'000; auction++) {
    long before = page_faults();
    EXPECT(is_bid(bidder.offer(auction, 50, 0), 50));
    EXPECT(page_faults() - before < 32);
  }
}

int main() {
  pacer_use_allocator(&counting_allocator);

  test_a_win_is_remembered_after_five_million_more();
  test_the_expected_bids_allocate_nothing();
  test_no_early_offer_builds_the_index();
  std::puts("memory_test: passed");
}
