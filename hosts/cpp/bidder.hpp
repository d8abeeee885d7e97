// The server's side of one campaign: it owns a pacer, lets many threads share it, and keeps the
// journal that a restart needs.
#pragma once

#include <dlfcn.h>

#include <cstdint>
#include <functional>
#include <mutex>
#include <stdexcept>
#include <string>
#include <utility>
#include <vector>

// Otherwise the header hides its types, and GCC warns about each class that holds one.
#define STET_HIDES_NOTHING
#include "pacer.h"

struct JournalEntry {
  enum class Kind { bid, win, loss, budget };

  Kind kind;
  uint64_t auction;          // It's 0 for a budget.
  int64_t money = 0;         // A bid's amount, a win's price, or the new budget.
  int64_t placed_at_ms = 0;  // Only a bid has this.
};

class Bidder {
 public:
  // This is called for each change to the books, in order, and before the change is returned. It
  // mustn't call the Bidder. If it throws, so does every later offer, notice and set_budget. Make a
  // new Bidder from the entries that were written, and give it the notices and budgets that threw.
  using Journal = std::function<void(const JournalEntry &)>;

  // `history` is what the journal was given earlier in the day, and the campaign's budget is the one
  // that the day began with. Throws std::invalid_argument if the campaign is bad, or the history
  // doesn't fit its day or its budget.
  explicit Bidder(const pacer_Campaign &campaign, Journal journal = nullptr,
                  const std::vector<JournalEntry> &history = {})
      : pacer_(library_, campaign), journal_(std::move(journal)) {
    for (size_t i = 0; i < history.size(); i++) {
      if (!replay(history[i])) {
        throw std::invalid_argument("journal entry " + std::to_string(i) + " doesn't fit");
      }
    }
  }

  // A floor of 0 or less is no floor.
  pacer_Decision offer(uint64_t auction, int64_t value, int64_t now_ms, int64_t floor = 0) {
    std::unique_lock lock = lock_for_change();
    pacer_Decision decision = library_.offer_with_floor(&pacer_.handle, auction, value, now_ms, floor);
    if (decision.kind == pacer_Decision_bid) {
      write({JournalEntry::Kind::bid, auction, decision.bid.amount, decision.bid.placed_at_ms});
    }
    return decision;
  }

  pacer_Receipt record_win(uint64_t auction, int64_t price) {
    std::unique_lock lock = lock_for_change();
    pacer_Receipt receipt = library_.record_win(&pacer_.handle, auction, price);
    if (receipt == pacer_Receipt_accepted) write({JournalEntry::Kind::win, auction, price});
    return receipt;
  }

  pacer_Receipt record_loss(uint64_t auction) {
    std::unique_lock lock = lock_for_change();
    pacer_Receipt receipt = library_.record_loss(&pacer_.handle, auction);
    if (receipt == pacer_Receipt_accepted) write({JournalEntry::Kind::loss, auction});
    return receipt;
  }

  // Sets the budget for the whole day. Returns false, and changes nothing, if it's less than the
  // totals' `spent` plus `reserved`.
  [[nodiscard]] bool set_budget(int64_t budget) {
    std::unique_lock lock = lock_for_change();
    bool is_taken = library_.set_budget(&pacer_.handle, budget);
    if (is_taken) write({JournalEntry::Kind::budget, 0, budget});
    return is_taken;
  }

  int64_t budget() const {
    std::lock_guard lock(mutex_);
    return library_.current_budget(&pacer_.handle);
  }

  pacer_Totals totals() const {
    std::lock_guard lock(mutex_);
    return library_.totals(&pacer_.handle);
  }

  int64_t threshold() const {
    std::lock_guard lock(mutex_);
    return library_.current_threshold(&pacer_.handle);
  }

  // In ten-thousandths.
  int64_t share() const {
    std::lock_guard lock(mutex_);
    return library_.current_share(&pacer_.handle);
  }

 private:
  // Each part of the process that links the archive has its own copy of the library, with its own
  // hash seed, so only the copy that made a pacer can find its bids. A direct call to pacer.h would
  // reach the caller's copy. Make every call through these pointers.
  class Library {
   public:
    // If this copy is in a plugin, that has to stay loaded. The server itself gives no handle.
    Library() {
      Dl_info module;
      if (dladdr(reinterpret_cast<void *>(make), &module)) {
        module_ = dlopen(module.dli_fname, RTLD_LAZY | RTLD_NOLOAD);
        if (!module_) dlerror();  // Don't leave an error for the server to find.
      }
    }
    Library(const Library &) = delete;
    Library &operator=(const Library &) = delete;
    ~Library() {
      if (module_) dlclose(module_);
    }

    decltype(&pacer_Pacer_new) make = pacer_Pacer_new;
    decltype(&pacer_drop_Pacer) drop = pacer_drop_Pacer;
    decltype(&pacer_Pacer_offer_with_floor) offer_with_floor = pacer_Pacer_offer_with_floor;
    decltype(&pacer_Pacer_record_win) record_win = pacer_Pacer_record_win;
    decltype(&pacer_Pacer_record_loss) record_loss = pacer_Pacer_record_loss;
    decltype(&pacer_Pacer_set_budget) set_budget = pacer_Pacer_set_budget;
    decltype(&pacer_Pacer_restore_bid) restore_bid = pacer_Pacer_restore_bid;
    decltype(&pacer_Pacer_totals) totals = pacer_Pacer_totals;
    decltype(&pacer_Pacer_current_budget) current_budget = pacer_Pacer_current_budget;
    decltype(&pacer_Pacer_current_threshold) current_threshold = pacer_Pacer_current_threshold;
    decltype(&pacer_Pacer_current_share) current_share = pacer_Pacer_current_share;

   private:
    void *module_ = nullptr;
  };

  // As a member of its own, this is freed even if Bidder's constructor throws.
  struct OwnedPacer {
    OwnedPacer(const Library &maker, const pacer_Campaign &campaign) : library(maker) {
      pacer_PacerOrBadCampaign made = library.make(&campaign);
      if (made.kind == pacer_PacerOrBadCampaign_failed) {
        throw std::invalid_argument(describe(made.failed));
      }
      handle = made.ok;
    }
    OwnedPacer(const OwnedPacer &) = delete;
    OwnedPacer &operator=(const OwnedPacer &) = delete;
    ~OwnedPacer() { library.drop(&handle); }

    const Library &library;
    pacer_Pacer handle;
  };

  static const char *describe(pacer_BadCampaign problem) {
    switch (problem) {
      case pacer_BadCampaign_budget: return "budget is negative";
      case pacer_BadCampaign_max_bid: return "max_bid isn't positive";
      case pacer_BadCampaign_rate: return "max_per_window or window_ms isn't positive";
      case pacer_BadCampaign_day: return "the day starts before 0 or doesn't end after it starts";
      case pacer_BadCampaign_traffic: return "traffic has a negative weight or an unusable total";
      case pacer_BadCampaign_lead: return "lead_ms isn't positive";
      case pacer_BadCampaign_threshold: return "starting_threshold isn't positive";
      case pacer_BadCampaign_share: return "least_share or starting_share is out of range";
    }
    return "the campaign is bad";
  }

  bool replay(const JournalEntry &entry) {
    pacer_Pacer *pacer = &pacer_.handle;
    switch (entry.kind) {
      case JournalEntry::Kind::bid:
        return library_.restore_bid(pacer, entry.auction, entry.money, entry.placed_at_ms);
      case JournalEntry::Kind::win:
        return library_.record_win(pacer, entry.auction, entry.money) == pacer_Receipt_accepted;
      case JournalEntry::Kind::loss:
        return library_.record_loss(pacer, entry.auction) == pacer_Receipt_accepted;
      case JournalEntry::Kind::budget:
        return library_.set_budget(pacer, entry.money);
    }
    return false;
  }

  // Once the journal may have missed a change, any answer could depend on what a restart won't know.
  std::unique_lock<std::mutex> lock_for_change() {
    std::unique_lock lock(mutex_);
    if (!is_journaled_) throw std::runtime_error("the journal failed, so this Bidder has stopped");
    return lock;
  }

  void write(const JournalEntry &entry) {
    is_journaled_ = false;
    if (journal_) journal_(entry);
    is_journaled_ = true;
  }

  mutable std::mutex mutex_;
  Library library_;
  OwnedPacer pacer_;
  Journal journal_;
  bool is_journaled_ = true;
};
