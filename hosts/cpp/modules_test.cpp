// Tests a Bidder that a server shares with a shared library and a plugin.
//
// Usage: modules_test PLUGIN
#include <dlfcn.h>

#include "expect.hpp"
#include "test_module.hpp"

extern "C" const Module *library();

// It's loaded for as long as this lives.
class Plugin {
 public:
  explicit Plugin(const char *path) : handle_(dlopen(path, RTLD_NOW)) { EXPECT(handle_); }
  Plugin(const Plugin &) = delete;
  ~Plugin() { dlclose(handle_); }

  const Module &calls() const { return *reinterpret_cast<const Module *(*)()>(dlsym(handle_, "plugin"))(); }

 private:
  void *handle_;
};

static pacer_Campaign small_campaign() {
  static int64_t traffic[] = {1};
  return {.budget = 1000,
          .max_bid = 600,
          .max_per_window = 1000,
          .window_ms = 100,
          .starts_at_ms = 0,
          .ends_at_ms = 1'000'000,
          .traffic = {traffic, 1, 0},
          .lead_ms = 1'000'000,
          .starting_threshold = 1,
          .expected_bids = 0,
          .least_share = 0,
          .starting_share = 0};
}

static void test_a_module_repeats_the_servers_offers_and_wins(const Module &other) {
  std::vector<JournalEntry> journal;
  Bidder bidder(small_campaign(), [&](const JournalEntry &entry) { journal.push_back(entry); });
  for (uint64_t auction = 1; auction <= 100; auction++) {
    EXPECT(is_bid(bidder.offer(auction, 5, 0), 5));
    EXPECT(bidder.record_win(auction, 5) == pacer_Receipt_accepted);
  }
  for (uint64_t auction = 1; auction <= 100; auction++) {
    EXPECT(is_pass(other.offer(bidder, auction, 5, 0), pacer_Pass_already_entered));
    EXPECT(other.record_win(bidder, auction, 5) == pacer_Receipt_repeated);
  }

  EXPECT(bidder.totals().spent == 500);
  EXPECT(Bidder(small_campaign(), nullptr, journal).totals().spent == 500);
}

static void test_a_module_reports_the_servers_wins(const Module &other) {
  Bidder bidder(small_campaign());
  for (uint64_t auction = 1; auction <= 100; auction++) EXPECT(is_bid(bidder.offer(auction, 5, 0), 5));
  for (uint64_t auction = 1; auction <= 100; auction++) {
    EXPECT(other.record_win(bidder, auction, 5) == pacer_Receipt_accepted);
  }

  EXPECT(bidder.totals().spent == 500);
}

int main(int argc, char **argv) {
  EXPECT(argc == 2);
  const char *plugin_path = argv[1];

  test_a_module_repeats_the_servers_offers_and_wins(*library());
  test_a_module_repeats_the_servers_offers_and_wins(Plugin(plugin_path).calls());
  test_a_module_reports_the_servers_wins(*library());
  test_a_module_reports_the_servers_wins(Plugin(plugin_path).calls());
  std::puts("modules_test: passed");
}
