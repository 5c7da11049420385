// Grandmother's book, which carries the sellers' lives on from one night to the next.
import json { Json }
import ./cast { Seller }
import ./market { Market, stock_at_dusk }
import ./night { Seed }

pub table confidence_count(seller: Seller) -> Int {
  :somchai or :lek => 3
  else             => 6
}

// How many lines each seller has told, in the order of `Seller.all`. Small talk counts too, so that
// its rotation carries on from night to night.
pub type Told = [Size; 6]

// What the book remembers of one night.
data Bookmark { picked_up: Told = [0; 6] }

pub type Book { told: Told = [0; 6], bookmarks: Map<Seed, Bookmark> = Map() }
  // No night starts further on than the book has got.
  claim every _, bookmark in @bookmarks {
    every i in 0..6 { bookmark.picked_up[i] <= @told[i] }
  }

pub Book is Json

pub fn Book.new() -> Book { Book {} }

// How many of her confidences the book has. They're always her first ones.
pub fn Book.heard(self, seller: Seller) -> Int { min(@told[Int(seller)], confidence_count(seller)) }

// A night that was begun before there was a book has no bookmark, and picked up from nothing.
fn Book.bookmark(self, night: Seed) -> Bookmark { @bookmarks.get(night) else Bookmark {} }

pub fn Book.picked_up(self, night: Seed) -> Told { @bookmark(night).picked_up }

// This is for a night's first turn.
pub fn Book.pick_up(edit self, night: Seed) {
  claim @picked_up(night) == @told and @told == old @told
  claim every other: Seed { other == night or @bookmark(other) == (old self).bookmark(other) }

  @bookmarks[night] = Bookmark { picked_up: @told }
}

// This is for the move that ends a night, and leaves the market as `end`.
pub fn Book.write_up(edit self, night: Seed, end: Market) {
  // For each seller it keeps the furthest that has been reached.
  claim every seller: Seller {
    @told[Int(seller)]
      == max(old @told[Int(seller)], (old self).picked_up(night)[Int(seller)] + purchases(seller, end))
  }

  // It loses no confidence, and gains no more than there were purchases to tell them.
  claim every seller: Seller {
    0 <= @heard(seller) - (old self).heard(seller) <= purchases(seller, end)
  }

  // No diary changes, not even this night's.
  claim every other: Seed { @picked_up(other) == (old self).picked_up(other) }

  picked_up = @picked_up(night)
  for seller in Seller.all {
    @told[Int(seller)] = max(@told[Int(seller)], picked_up[Int(seller)] + purchases(seller, end))
  }
}

fn purchases(seller: Seller, market: Market) -> Int {
  seller.goods().sum(good => stock_at_dusk - market.stock(good))
}
