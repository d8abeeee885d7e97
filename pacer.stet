// Decides which auctions a campaign enters, so that its budget lasts the day.
