import ./helpers { rect }

// Few messages, so that they often repeat. Rank 2 doesn't exist.
type Rank = Int where 0 <= it <= 2
type Laps = Int where 0 <= it <= 1
type Tags = List<(Rank, Rank, Laps)> where it.size <= 8

fn messages(tags: Tags) -> List<Transfer> {
  tags.map(((sender, receiver, laps)) => Transfer {
    sender,
    receiver,
    cells: rect(0, 1, 0, 1),
    laps,
  })
}

test "the unmatched messages are those left when pairs are crossed off" (
  first: (Tags, Tags),
  second: (Tags, Tags),
) {
  all = [first, second].map(tags => Lists { sends: messages(tags.0), receives: messages(tags.1) })
  var pairing = Pairing.new()
  for rank, lists in all { pairing.add(rank, lists) }

  var awaited = List<Transfer>(), left = 0
  for rank, lists in all {
    awaited.append(lists.receives.filter(message => message.receiver == rank))
    left += lists.sends.size + lists.receives.size
  }

  for rank, lists in all {
    for sent in lists.sends {
      if sent.sender == rank and awaited.find(sent) is some(at) {
        _ = awaited.remove(at)
        left -= 2
      }
    }
  }

  expect pairing.unmatched() == left
}
