// Splits a number of cents in proportion to some weights, by the largest remainder method.
//
// `Decimal.split_by_weights` gives the same shares, but its claims don't say which of them get the
// leftover cents, so that rule couldn't be proved with it.

// Returns a share of `total` for each weight. An i128 holds any amount of money times any weight.
pub fn split(total: i128, weights: [Int]) -> List<i128> {
  proved require total >= 0, weights.sum() > 0, every weight in weights { weight >= 0 }
  claim result.size == weights.size and result.sum() == total
  claim follows_leftover_rule(result, total, weights)

  whole = weights.sum()
  var shares = List<i128>(), losses = List<Int>()
  for at, weight in weights {
    invariant every i in 0..at {
      shares[i] == rounded_down(total, weights, i) and losses[i] == loss(total, weights, i)
    }

    invariant shares.sum() * whole + losses.sum() == total * weights[..at].sum()

    shares.push(total * weight / whole)
    losses.push(Int(total * weight % whole))
  }

  add_leftover(edit shares, losses, Int(total - shares.sum()), whole)
  shares
}

// Adds a cent to each of the `leftover` shares that lost the most. A loss is in parts of a cent, of
// which there are `whole`.
fn add_leftover(edit shares: List<i128>, losses: [Int], leftover: Int, whole: Int) {
  proved require shares.size == losses.size, whole > 0, losses.sum() == leftover * whole
  proved require every lost in losses { 0 <= lost < whole }
  claim shares.size == losses.size and shares.sum() == (old shares).sum() + leftover
  claim every at, share in shares {
    share == (old shares)[at] or (share == (old shares)[at] + 1 and losses[at] > 0)
  }

  claim every raised in 0..shares.size {
    every other in 0..shares.size {
      if shares[raised] != (old shares)[raised] and shares[other] == (old shares)[other] {
        comes_first(losses, raised, other)
      }
    }
  }

  order = by_largest_loss(losses)
  for rank in 0..leftover {
    invariant shares.size == losses.size and rank <= order.size
    invariant shares.sum() == (old shares).sum() + rank
    invariant every k, at in order {
      shares[at] == (old shares)[at] + if k < rank { 1 } else { 0 }
    }

    invariant every k in 0..rank { losses[order[k]] > 0 }

    // Each share lost less than a cent, so the cents run out before the shares that lost any do.
    invariant order[rank..].sum(at => losses[at]) >= (leftover - rank) * whole

    prove rank < order.size
    prove if losses[order[rank]] == 0 {
      every at in order[rank..] { losses[at] == 0 }
    }

    prove losses[order[rank]] > 0
    shares[order[rank]] += 1
  }
}

// Returns the positions in `losses`, in the order that they get a leftover cent.
fn by_largest_loss(losses: [Int]) -> List<Int> {
  claim result.size == losses.size and every at in result { 0 <= at < losses.size }
  claim every at in 0..losses.size { result.has(at) }
  claim result.sum(at => losses[at]) == losses.sum()
  claim every later in 0..result.size {
    every earlier in 0..later { comes_first(losses, result[earlier], result[later]) }
  }

  var order = List.filled_by(losses.size, at => at)
  order.sort_by(at => -losses[at])  // The sort is stable, so the earlier one wins a tie.
  order
}

spec fn comes_first(losses: [Int], a: Int, b: Int) -> Bool {
  losses[a] > losses[b] or (losses[a] == losses[b] and a < b)
}

// The fixed rule for leftover cents. Each share is rounded down, or up if it wasn't exact. One that
// was rounded up had lost more than any that wasn't, or had lost as much and is earlier.
pub spec fn follows_leftover_rule(shares: [Int], total: Int, weights: [Int]) -> Bool {
  shares.size == weights.size and weights.sum() > 0 and every at, share in shares {
    share == rounded_down(total, weights, at)
      or (share == rounded_down(total, weights, at) + 1
        and loss(total, weights, at) > 0
        and every other in 0..shares.size {
          shares[other] > rounded_down(total, weights, other)
            or loss(total, weights, at) > loss(total, weights, other)
            or (loss(total, weights, at) == loss(total, weights, other) and at < other)
        })
  }
}

spec fn rounded_down(total: Int, weights: [Int], at: Int) -> Int {
  total * weights[at] / weights.sum()
}

spec fn loss(total: Int, weights: [Int], at: Int) -> Int { total * weights[at] % weights.sum() }
