// Proves that `offer` is `offer_with_floor` with no floor, so that the claims on that cover both.

part of pacer

pub fn offer_both_ways(
  edit plain: Pacer,
  edit floored: Pacer,
  auction: AuctionId,
  value: Int,
  now_ms: Int,
  floor: Int,
) -> (Decision, Decision) {
  proved require identical(plain, floored), floor <= 0

  claim result.0 == result.1, identical(plain, floored)

  (plain.offer(auction, value, now_ms), floored.offer_with_floor(auction, value, now_ms, floor))
}
