// The server's side of one campaign: it owns a pacer, lets many threads share it, and keeps the
// journal that a restart needs.
#pragma once

#include <dlfcn.h>

#include <cstdint>
#include <functional>
#include <mutex>
#include <stdexcept>
#include <string>
#include <utility>
#include <vector>

// Otherwise the header hides its types, and GCC warns about each class that holds one.
#define STET_HIDES_NOTHING
#include "pacer.h"

struct JournalEntry {
  enum class Kind { bid, win, loss, budget };

  Kind kind;
  uint64_t auction;          // It's 0 for a budget.
  int64_t money = 0;         // A bid's amount, a win's price, or the new budget.
  int64_t placed_at_ms = 0;  // Only a bid has this.
};

class Bidder {
 public:
  // This is called for each change to the books, in order, and before the change is returned. It
  // mustn't call the Bidder. If it throws, so does every later offer, notice and set_budget. Make a
  // new Bidder from the entries that were written, and give it the notices and budgets that threw.
  using Journal = std::function<void(const JournalEntry &)>;

  // `history` is what the journal was given earlier in the day, and the campaign's budget is the one
  // that the day began with. Throws std::invalid_argument if the campaign is bad, or the history
  // doesn't fit its day or its budget.
  explicit Bidder(const pacer_Campaign &campaign, Journal journal = nullptr,
                  const std::vector<JournalEntry> &history = {})
      : pacer_(campaign), journal_(std::move(journal)) {
    for (size_t i = 0; i < history.size(); i++) {
      if (!replay(history[i])) {
        throw std::invalid_argument("journal entry " + std::to_string(i) + " doesn't fit");
      }
    }
  }

  // A floor of 0 or less is no floor.
  pacer_Decision offer(uint64_t auction, int64_t value, int64_t now_ms, int64_t floor = 0) {
    std::unique_lock lock = lock_for_change();
    pacer_Decision decision = pacer_.offer(auction, value, now_ms, floor);
    if (decision.kind == pacer_Decision_bid) {
      write({JournalEntry::Kind::bid, auction, decision.bid.amount, decision.bid.placed_at_ms});
    }
    return decision;
  }

  pacer_Receipt record_win(uint64_t auction, int64_t price) {
    std::unique_lock lock = lock_for_change();
    pacer_Receipt receipt = pacer_.record_win(auction, price);
    if (receipt == pacer_Receipt_accepted) write({JournalEntry::Kind::win, auction, price});
    return receipt;
  }

  pacer_Receipt record_loss(uint64_t auction) {
    std::unique_lock lock = lock_for_change();
    pacer_Receipt receipt = pacer_.record_loss(auction);
    if (receipt == pacer_Receipt_accepted) write({JournalEntry::Kind::loss, auction});
    return receipt;
  }

  // Sets the budget for the whole day. Returns false, and changes nothing, if it's less than the
  // totals' `spent` plus `reserved`.
  [[nodiscard]] bool set_budget(int64_t budget) {
    std::unique_lock lock = lock_for_change();
    bool is_taken = pacer_.set_budget(budget);
    if (is_taken) write({JournalEntry::Kind::budget, 0, budget});
    return is_taken;
  }

  int64_t budget() const {
    std::lock_guard lock(mutex_);
    return pacer_.budget();
  }

  pacer_Totals totals() const {
    std::lock_guard lock(mutex_);
    return pacer_.totals();
  }

  int64_t threshold() const {
    std::lock_guard lock(mutex_);
    return pacer_.threshold();
  }

  // In ten-thousandths.
  int64_t share() const {
    std::lock_guard lock(mutex_);
    return pacer_.share();
  }

 private:
  // A pacer, together with the copy of the library that made it. Each part of the process that links
  // the archive has its own copy, with its own hash seed, so no other could find the pacer's bids.
  class OwnedPacer {
   public:
    explicit OwnedPacer(const pacer_Campaign &campaign) {
      pacer_PacerOrBadCampaign made = make_(&campaign);
      if (made.kind == pacer_PacerOrBadCampaign_failed) {
        throw std::invalid_argument(describe(made.failed));
      }
      handle_ = made.ok;

      // If this copy is in a plugin, that has to stay loaded. The server itself gives no handle.
      Dl_info module;
      if (dladdr(reinterpret_cast<void *>(make_), &module)) {
        module_ = dlopen(module.dli_fname, RTLD_LAZY | RTLD_NOLOAD);
        if (!module_) dlerror();  // Don't leave an error for the server to find.
      }
    }
    OwnedPacer(const OwnedPacer &) = delete;
    OwnedPacer &operator=(const OwnedPacer &) = delete;
    ~OwnedPacer() {
      drop_(&handle_);
      if (module_) dlclose(module_);
    }

    pacer_Decision offer(uint64_t auction, int64_t value, int64_t now_ms, int64_t floor) {
      return offer_(&handle_, auction, value, now_ms, floor);
    }
    bool restore_bid(uint64_t auction, int64_t amount, int64_t placed_at_ms) {
      return restore_bid_(&handle_, auction, amount, placed_at_ms);
    }
    pacer_Receipt record_win(uint64_t auction, int64_t price) { return record_win_(&handle_, auction, price); }
    pacer_Receipt record_loss(uint64_t auction) { return record_loss_(&handle_, auction); }
    bool set_budget(int64_t budget) { return set_budget_(&handle_, budget); }
    pacer_Totals totals() const { return totals_(&handle_); }
    int64_t budget() const { return budget_(&handle_); }
    int64_t threshold() const { return threshold_(&handle_); }
    int64_t share() const { return share_(&handle_); }

   private:
    // Make every call through these, since a direct call to pacer.h would reach the caller's copy.
    decltype(&pacer_Pacer_new) make_ = pacer_Pacer_new;
    decltype(&pacer_drop_Pacer) drop_ = pacer_drop_Pacer;
    decltype(&pacer_Pacer_offer_with_floor) offer_ = pacer_Pacer_offer_with_floor;
    decltype(&pacer_Pacer_restore_bid) restore_bid_ = pacer_Pacer_restore_bid;
    decltype(&pacer_Pacer_record_win) record_win_ = pacer_Pacer_record_win;
    decltype(&pacer_Pacer_record_loss) record_loss_ = pacer_Pacer_record_loss;
    decltype(&pacer_Pacer_set_budget) set_budget_ = pacer_Pacer_set_budget;
    decltype(&pacer_Pacer_totals) totals_ = pacer_Pacer_totals;
    decltype(&pacer_Pacer_current_budget) budget_ = pacer_Pacer_current_budget;
    decltype(&pacer_Pacer_current_threshold) threshold_ = pacer_Pacer_current_threshold;
    decltype(&pacer_Pacer_current_share) share_ = pacer_Pacer_current_share;

    pacer_Pacer handle_;
    void *module_ = nullptr;
  };

  static const char *describe(pacer_BadCampaign problem) {
    switch (problem) {
      case pacer_BadCampaign_budget: return "budget is negative";
      case pacer_BadCampaign_max_bid: return "max_bid isn't positive";
      case pacer_BadCampaign_rate: return "max_per_window or window_ms isn't positive";
      case pacer_BadCampaign_day: return "the day starts before 0 or doesn't end after it starts";
      case pacer_BadCampaign_traffic: return "traffic has a negative weight or an unusable total";
      case pacer_BadCampaign_lead: return "lead_ms isn't positive";
      case pacer_BadCampaign_threshold: return "starting_threshold isn't positive";
      case pacer_BadCampaign_share: return "least_share or starting_share is out of range";
    }
    return "the campaign is bad";
  }

  bool replay(const JournalEntry &entry) {
    switch (entry.kind) {
      case JournalEntry::Kind::bid:
        return pacer_.restore_bid(entry.auction, entry.money, entry.placed_at_ms);
      case JournalEntry::Kind::win:
        return pacer_.record_win(entry.auction, entry.money) == pacer_Receipt_accepted;
      case JournalEntry::Kind::loss:
        return pacer_.record_loss(entry.auction) == pacer_Receipt_accepted;
      case JournalEntry::Kind::budget:
        return pacer_.set_budget(entry.money);
    }
    return false;
  }

  // Once the journal may have missed a change, any answer could depend on what a restart won't know.
  std::unique_lock<std::mutex> lock_for_change() {
    std::unique_lock lock(mutex_);
    if (has_failed_write_) throw std::runtime_error("the journal failed, so this Bidder has stopped");
    return lock;
  }

  void write(const JournalEntry &entry) {
    has_failed_write_ = true;  // It stays so if the journal throws.
    if (journal_) journal_(entry);
    has_failed_write_ = false;
  }

  mutable std::mutex mutex_;
  OwnedPacer pacer_;
  // Its code may be in the plugin that pacer_ keeps loaded. So it comes later, to be destroyed first.
  Journal journal_;
  bool has_failed_write_ = false;
};
