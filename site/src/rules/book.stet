// Grandmother's book, which carries the sellers' lives on from one night to the next.
import json { Json }
import ./cast { Good, Seller }
import ./market { Market, stock_at_dusk }
import ./night { Seed }

pub table confidence_count(seller: Seller) -> Int {
  :somchai or :lek => 3
  else             => 6
}

// What each seller would like you to sell her.
pub table favor(seller: Seller) -> Good {
  :noi     => :pineapple
  :daeng   => :mango
  :heng    => :candle
  :somchai => :lantern
  :mali    => :pomelo
  :lek     => :noodles
}

claim every seller: Seller { favor(seller).buyer == seller }

// How many lines each seller has told, in the order of `Seller.all`. Small talk counts too, so that
// its rotation carries on from night to night.
pub type Told = [Size; 6]

// What the book remembers of one night: where it picked up, and what its ending added.
pub data Bookmark {
  picked_up: Told = [0; 6],
  pages_earned: List<Seller> = [],
  filled_the_book: Bool = false,
}

pub type Book {
  told: Told = [0; 6],
  last_pages: List<Seller> = [],
  bookmarks: Map<Seed, Bookmark> = Map(),
}
  // A seller's last page comes after all of her confidences.
  claim every seller in @last_pages { @told[Int(seller)] >= confidence_count(seller) }
  // No night starts further on than the book has got.
  claim every _, bookmark in @bookmarks {
    every i in 0..6 { bookmark.picked_up[i] <= @told[i] }
  }
  // Nothing that's done to the book takes a confidence or a page out of it.
  claim every method { keeps_all(old self, self) }

spec fn keeps_all(before: Book, after: Book) -> Bool {
  every seller: Seller {
    after.told[Int(seller)] >= before.told[Int(seller)]
      and (after.last_pages.has(seller) or not before.last_pages.has(seller))
  }
}

pub Book is Json

pub fn Book.new() -> Book { Book {} }

// How many of her confidences the book has. They're always her first ones.
pub fn Book.heard(self, seller: Seller) -> Int { min(@told[Int(seller)], confidence_count(seller)) }

pub fn Book.has_heard_all(self, seller: Seller) -> Bool {
  @heard(seller) == confidence_count(seller)
}

pub fn Book.has_page(self, seller: Seller) -> Bool { @last_pages.has(seller) }

pub fn Book.is_full(self) -> Bool { Seller.all.all(seller => @has_page(seller)) }

// A night that was begun before there was a book has no bookmark, and picked up from nothing.
pub fn Book.bookmark(self, night: Seed) -> Bookmark { @bookmarks.get(night) else Bookmark {} }

pub fn Book.picked_up(self, night: Seed) -> Told { @bookmark(night).picked_up }

// This is for a night's first turn.
pub fn Book.pick_up(edit self, night: Seed) {
  claim @picked_up(night) == @told and @told == old @told and @last_pages == old @last_pages
  claim every other: Seed {
    other == night or @bookmark(other) == (old self).bookmark(other)
  }

  @bookmarks[night] = Bookmark { picked_up: @told }
}

// This is for the move that ends a night, and leaves the market as `end`.
pub fn Book.write_up(edit self, night: Seed, end: Market) {
  // For each seller it keeps the furthest that has been reached.
  claim every seller: Seller {
    @told[Int(seller)] == max(
      old @told[Int(seller)],
      (old self).picked_up(night)[Int(seller)] + purchases(seller, end),
    )
  }

  // It loses no confidence, and gains no more than there were purchases to tell them.
  claim every seller: Seller {
    0 <= @heard(seller) - (old self).heard(seller) <= purchases(seller, end)
  }

  // No diary changes, not even this night's.
  claim every other: Seed { @picked_up(other) == (old self).picked_up(other) }

  // It keeps its pages, and gains just those whose favors were done in a win.
  claim every seller: Seller {
    @has_page(seller)
      == ((old self).has_page(seller)
        or (end.outcome() == :won
          and end.has_sold(favor(seller))
          and @heard(seller) == confidence_count(seller)))
  }

  // The ending tells of just what's new, and no other night's ending changes.
  claim every seller: Seller {
    @bookmark(night).pages_earned.has(seller)
      == (@has_page(seller) and not (old self).has_page(seller))
  }

  claim @bookmark(night).filled_the_book == (@is_full() and not (old self).is_full())
  claim every other: Seed {
    other == night or @bookmark(other) == (old self).bookmark(other)
  }

  (picked_up, was_full) = (@picked_up(night), @is_full())
  for seller in Seller.all {
    @told[Int(seller)] = max(@told[Int(seller)], picked_up[Int(seller)] + purchases(seller, end))
  }

  pages_earned = Seller.all.filter(seller => @is_page_due(seller, end))
  @last_pages += pages_earned
  filled_the_book = @is_full() and not was_full
  @bookmarks[night] = Bookmark { picked_up, pages_earned, filled_the_book }
}

fn Book.is_page_due(self, seller: Seller, end: Market) -> Bool {
  end.outcome() == :won
    and end.has_sold(favor(seller))
    and @has_heard_all(seller)
    and not @has_page(seller)
}

fn purchases(seller: Seller, market: Market) -> Int {
  seller.goods().sum(good => stock_at_dusk - market.stock(good))
}
