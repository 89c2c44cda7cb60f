// Pairs each message that a rank is told to send with one that a rank is told to receive.
import ./geometry { fits }
import ./layout { max_count }
import ./transfer { Transfer }

// What one rank is told.
pub data Lists { sends: List<Transfer>, receives: List<Transfer> }

// How many more times a message is in its sender's list than in its receiver's. `all` is by rank.
pub spec fn excess(all: [Lists], message: Transfer) -> Int {
  Transfer { sender, receiver, .. } = message
  sent = if 0 <= sender < all.size { all[sender].sends.count_of(message) } else { 0 }
  awaited = if 0 <= receiver < all.size { all[receiver].receives.count_of(message) } else { 0 }
  sent - awaited
}

// How many messages are in the list of a rank that isn't their sender, or isn't their receiver.
pub spec fn misfiled(all: [Lists]) -> Int {
  claim result >= 0
  claim (result == 0) == every rank, lists in all {
    (every sent in lists.sends { sent.sender == rank })
      and every awaited in lists.receives { awaited.receiver == rank }
  }

  lists = all.last() else return 0
  rank = all.size - 1
  misfiled(all[..rank])
    + lists.sends.count(sent => sent.sender != rank)
    + lists.receives.count(awaited => awaited.receiver != rank)
}

// Each rank is told only of its own messages, and each message is sent as often as it's awaited.
pub spec fn is_matched(all: [Lists]) -> Bool {
  misfiled(all) == 0 and every message: Transfer { excess(all, message) == 0 }
}

// Those that have paired off are forgotten, so it holds only the messages between the ranks that
// have been added and those that haven't.
pub type Pairing {
  open: Map<Transfer, Int> = Map(),
  misfiled: i128 = 0,
  pub readonly added: ProofOnly<List<Lists>> = proof_only([]),
}
  claim @misfiled == misfiled(@added)
  claim every message: Transfer { (@open.get(message) else 0) == excess(@added, message) }
  claim @added.size <= max_count and @misfiled + unpaired(@open) <= @added.size * most_per_rank

// No list's size is above 2^56, and a rank has two.
const most_per_rank = 1 << 57

spec fn unpaired(open: Map<Transfer, Int>) -> Int {
  claim result >= 0

  open.values().sum(excess => max(excess, -excess))
}

pub fn Pairing.new() -> Pairing {
  claim result.added.size == 0

  Pairing {}
}

pub fn Pairing.add(edit self, rank: Int, lists: Lists) {
  proved require rank == @added.size and rank < max_count

  claim never panics
  claim @added == old @added + [lists]

  for at, message in lists.sends {
    invariant @misfiled + unpaired(@open) <= rank * most_per_rank + at
    invariant @misfiled == old @misfiled + lists.sends[..at].count(sent => sent.sender != rank)
    invariant every other: Transfer {
      (@open.get(other) else 0)
        == excess(@added, other)
          + if other.sender == rank { lists.sends[..at].count_of(other) } else { 0 }
    }

    if message.sender == rank { adjust(edit @open, message, 1) } else { @misfiled += 1 }
  }

  for at, message in lists.receives {
    invariant @misfiled + unpaired(@open) <= rank * most_per_rank + lists.sends.size + at
    invariant @misfiled
      == old @misfiled
        + lists.sends.count(sent => sent.sender != rank)
        + lists.receives[..at].count(awaited => awaited.receiver != rank)
    invariant every other: Transfer {
      (@open.get(other) else 0)
        == excess(@added, other)
          + (if other.sender == rank { lists.sends.count_of(other) } else { 0 })
          - if other.receiver == rank { lists.receives[..at].count_of(other) } else { 0 }
    }

    if message.receiver == rank { adjust(edit @open, message, -1) } else { @misfiled += 1 }
  }

  @added = proof_only(@added + [lists])
}

fn adjust(edit open: Map<Transfer, Int>, message: Transfer, change: Int) {
  proved require -1 <= change <= 1, fits((open.get(message) else 0) + change)

  claim unpaired(open) <= unpaired(old open) + 1
  claim every other: Transfer {
    (open.get(other) else 0)
      == ((old open).get(other) else 0) + if other == message { change } else { 0 }
  }

  excess = (open.get(message) else 0) + change
  if excess == 0 { _ = open.swap_remove(message) } else { open[message] = excess }
}

pub fn Pairing.unmatched(self) -> i128 {
  claim result >= 0
  claim (result == 0) == is_matched(@added)

  @misfiled + @open.values().sum(excess => i128(excess).abs())
}
