import ../rules/market { stock_at_dusk }

test "a seller has something new to tell for all that you could buy" {
  for seller in Seller.all {
    expect Set.of(lives.confidences(seller)).size == seller.goods().size * stock_at_dusk
  }
}
