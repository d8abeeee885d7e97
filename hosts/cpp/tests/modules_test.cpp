// Tests a Bidder that a server shares with a shared library and a plugin.
//
// Usage: modules_test PLUGIN
// Define ONE_COPY if they all link the same libpacer.so, and HIDDEN_SYMBOLS if each links the archive
// and is built with -fvisibility=hidden.
#include <dlfcn.h>

#include <atomic>
#include <random>

#include "helpers.hpp"
#include "test_module.hpp"

extern "C" const Module *library();

// It's loaded for as long as this lives.
class Plugin {
 public:
  explicit Plugin(const char *path) : handle_(dlopen(path, RTLD_NOW)) { EXPECT(handle_); }
  Plugin(const Plugin &) = delete;
  ~Plugin() { dlclose(handle_); }

  const Module &calls() const { return *reinterpret_cast<const Module *(*)()>(dlsym(handle_, "plugin"))(); }

 private:
  void *handle_;
};

static void test_a_module_repeats_the_servers_offers_and_wins(const Module &other) {
  std::vector<JournalEntry> journal;
  Bidder bidder(roomy_campaign(), save_to(journal));
  for (uint64_t auction = 1; auction <= 100; auction++) {
    EXPECT(is_bid(bidder.offer(auction, 5, 0), 5));
    EXPECT(bidder.record_win(auction, 5) == pacer_Receipt_accepted);
  }
  for (uint64_t auction = 1; auction <= 100; auction++) {
    EXPECT(is_pass(other.offer(bidder, auction, 5, 0), pacer_Pass_already_entered));
    EXPECT(other.record_win(bidder, auction, 5) == pacer_Receipt_repeated);
  }

  EXPECT(bidder.totals().spent == 500);
  EXPECT(Bidder(roomy_campaign(), nullptr, journal).totals().spent == 500);
}

static void test_a_module_reports_the_servers_wins(const Module &other) {
  Bidder bidder(roomy_campaign());
  for (uint64_t auction = 1; auction <= 100; auction++) EXPECT(is_bid(bidder.offer(auction, 5, 0), 5));
  for (uint64_t auction = 1; auction <= 100; auction++) {
    EXPECT(other.record_win(bidder, auction, 5) == pacer_Receipt_accepted);
  }

  EXPECT(bidder.totals().spent == 500);
}

// Any module makes each call, and each restart. A Bidder that never leaves the server says what's right.
static void test_the_answers_dont_depend_on_who_calls(const std::vector<Module> &modules) {
  for (unsigned seed = 0; seed < 100; seed++) {
    std::mt19937 rng(seed);
    auto any_module = [&] { return modules[rng() % modules.size()]; };
    pacer_Campaign campaign = roomy_campaign();
    campaign.expected_bids = rng() % 3 * 100;

    std::vector<JournalEntry> journal;
    for (int64_t now = 0; now < 100'000;) {
      std::unique_ptr<Bidder> shared = any_module().make(campaign, save_to(journal), journal);
      Bidder own(campaign, nullptr, journal);
      for (int call = 0; call < 250; call++, now += 100) {
        uint64_t auction = rng() % 150;
        int64_t money = rng() % 20;
        if (unsigned kind = rng() % 10; kind < 5) {
          pacer_Decision right = own.offer(auction, money, now);
          pacer_Decision given = any_module().offer(*shared, auction, money, now);
          EXPECT(right.kind == pacer_Decision_bid ? is_bid(given, right.bid.amount) : is_pass(given, right.pass));
        } else if (kind < 8) {
          EXPECT(any_module().record_win(*shared, auction, money) == own.record_win(auction, money));
        } else if (kind < 9) {
          EXPECT(any_module().record_loss(*shared, auction) == own.record_loss(auction));
        } else {
          EXPECT(any_module().set_budget(*shared, money * 100) == own.set_budget(money * 100));
        }

        pacer_Totals right = own.totals(), given = any_module().totals(*shared);
        EXPECT(given.spent == right.spent && given.reserved == right.reserved);
        EXPECT(given.available == right.available && given.overrun == right.overrun);
      }
      any_module().destroy(shared);
    }
  }
}

// Each module has a thread that offers every auction and reports every win.
static void test_modules_bid_at_once(const std::vector<Module> &modules) {
  pacer_Campaign campaign = roomy_campaign();
  campaign.budget = campaign.max_per_window = 1'000'000;
  Bidder bidder(campaign);

  std::atomic<int> bids = 0, charges = 0;
  run_at_once(modules.size(), [&](size_t i) {
    for (uint64_t auction = 0; auction < 30'000; auction++) {
      if (is_bid(modules[i].offer(bidder, auction, 5, 0), 5)) bids++;
      if (modules[i].record_win(bidder, auction, 5) == pacer_Receipt_accepted) charges++;
    }
  });

  EXPECT(bids == 30'000 && charges == 30'000 && bidder.totals().spent == 150'000);
}

static void test_a_bidder_outlives_the_plugin_that_made_it(const char *plugin_path) {
  std::vector<JournalEntry> history;
  for (uint64_t auction = 1; auction <= 100; auction++) history.push_back({JournalEntry::Kind::bid, auction, 5});
  std::unique_ptr<Bidder> bidder = Plugin(plugin_path).calls().make(roomy_campaign(), nullptr, history);
  for (const JournalEntry &bid : history) EXPECT(bidder->record_win(bid.auction, 5) == pacer_Receipt_accepted);

  bidder.reset();
  EXPECT(!dlopen(plugin_path, RTLD_NOW | RTLD_NOLOAD));
}

#ifdef HIDDEN_SYMBOLS
// This would crash if the plugin were unloaded before its journal was destroyed. In other builds, the
// plugin's pacer may come from another copy of the library, and then nothing keeps the plugin loaded.
static void test_a_plugins_journal_lasts_as_long_as_its_bidder(const char *plugin_path) {
  std::unique_ptr<Bidder> bidder;
  {
    Plugin plugin(plugin_path);
    bidder = plugin.calls().make(roomy_campaign(), plugin.calls().make_journal(), {});
  }
  EXPECT(is_bid(bidder->offer(1, 5, 0), 5));

  bidder.reset();
  EXPECT(!dlopen(plugin_path, RTLD_NOW | RTLD_NOLOAD));
}
#endif

#ifdef ONE_COPY
static void test_a_bare_handle_is_shared(const Module &other) {
  pacer_Campaign campaign = roomy_campaign();
  pacer_Pacer pacer = pacer_Pacer_new(&campaign).ok;
  for (uint64_t auction = 1; auction <= 100; auction++) {
    EXPECT(is_bid(pacer_Pacer_offer(&pacer, auction, 5, 0), 5));
    EXPECT(is_pass(other.bare_offer(&pacer, auction, 5, 0), pacer_Pass_already_entered));
    EXPECT(other.bare_record_win(&pacer, auction, 5) == pacer_Receipt_accepted);
    EXPECT(pacer_Pacer_record_win(&pacer, auction, 5) == pacer_Receipt_repeated);
  }
  pacer_drop_Pacer(&pacer);
}
#endif

int main(int argc, char **argv) {
  EXPECT(argc == 2);
  const char *plugin_path = argv[1];

  test_a_module_repeats_the_servers_offers_and_wins(*library());
  test_a_module_repeats_the_servers_offers_and_wins(Plugin(plugin_path).calls());
  test_a_module_reports_the_servers_wins(*library());
  test_a_module_reports_the_servers_wins(Plugin(plugin_path).calls());
  {
    Plugin plugin(plugin_path);
    std::vector<Module> modules = {this_module, *library(), plugin.calls()};
    test_the_answers_dont_depend_on_who_calls(modules);
    test_modules_bid_at_once(modules);
  }
  test_a_bidder_outlives_the_plugin_that_made_it(plugin_path);
#ifdef HIDDEN_SYMBOLS
  test_a_plugins_journal_lasts_as_long_as_its_bidder(plugin_path);
#endif
#ifdef ONE_COPY
  test_a_bare_handle_is_shared(*library());
  test_a_bare_handle_is_shared(Plugin(plugin_path).calls());
#endif
  std::puts("modules_test: passed");
}
