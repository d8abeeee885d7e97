# Campaign Budget Pacer
A library for a C++ bidding server. It decides which advertising auctions a campaign enters, so that its budget lasts the day.
