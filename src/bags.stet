// Packs what's sent into bags. A bag holds one kind of item, so that it's easy to count.
import ./season { Grams, PieceGrams, Pieces }

// So many bags, with this many pieces in each.
pub data Batch { bags: Pieces, pieces_each: Pieces }

// Returns the full bags, and then the bag with the rest, leaving out either if there's none.
pub fn pack(pieces: Pieces, piece_grams: PieceGrams, bag_grams: Grams) -> List<Batch> {
  require piece_grams <= bag_grams
  claim result.sum(batch => batch.bags * batch.pieces_each) == pieces
  claim every batch in result {
    batch.bags > 0 and 0 < batch.pieces_each * piece_grams <= bag_grams
  }

  claim result.sum(batch => batch.bags) == pieces.ceil_div(bag_grams / piece_grams)

  per_bag = bag_grams / piece_grams
  var batches = List<Batch>()
  if pieces >= per_bag {
    batches.push(Batch { bags: pieces / per_bag, pieces_each: per_bag })
  }

  if pieces % per_bag > 0 {
    batches.push(Batch { bags: 1, pieces_each: pieces % per_bag })
  }

  batches
}

test "bags are filled to their weight, and the rest goes in one more" {
  expect pack(11, 800, 4500)
    == [Batch { bags: 2, pieces_each: 5 }, Batch { bags: 1, pieces_each: 1 }]
  expect pack(5, 900, 4500) == [Batch { bags: 1, pieces_each: 5 }]
  expect pack(4, 900, 4500) == [Batch { bags: 1, pieces_each: 4 }]
  expect pack(0, 900, 4500) == []
}
