import ../rules/book { confidence_count }
import ../rules/market { stock_at_dusk }

test "a seller has something new to tell for all that you could buy" {
  for seller in Seller.all {
    expect Set.of(lives.confidences(seller)).size == seller.goods().size * stock_at_dusk
  }
}

test "a seller tells as many confidences as the book counts, and then three lines in rotation" {
  for seller in Seller.all {
    count = confidence_count(seller)
    lines = List.filled_by(count + 9, told => lives.on_selling(seller, told))
    expect lines[..count] == lives.confidences(seller)
    expect Set.of(lines).size == count + 3
    expect lines[count..count + 6] == lines[count + 3..]
  }
}
