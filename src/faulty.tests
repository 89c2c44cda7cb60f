// The one stand-in for formulas that are wrong. It can replace the new formulas or the C module.
import ./formulas { Formulas, New }
import ./geometry { Patch, Rect, Span }
import ./layout { Layout }
import ./legacy { Legacy }
import ./transfer { Transfer }

// The new formulas with one mistake, for the checks to find.
pub type Faulty =
  | resized(extra_columns: Int)  // rank 0's patch ends further east, and the lookup doesn't know
  | recut(patches: List<Rect>)   // any patches at all, and a lookup that follows them
  | wrong_owner                  // the lookup gives rank 0's first column to rank 1
  | misfiled(Side)               // rank 0 is told what rank 1 should be
  | reversed(Side, rank: Int)    // the right messages, in the wrong order
  | damaged(Side, Pick, Damage)  // one message is wrong

// Whether the mistake is in the lists of sends, of receives, or in both.
pub type Side = sends | receives | both

// Which message is wrong.
pub type Pick = first_of(rank: Int) | last_of(rank: Int) | exactly(Transfer)

pub type Damage = dropped | doubled | wrong_sender | wrong_receiver | taller | on_another_lap

// The mistakes that several tests use.
pub const wide_patch = Faulty.resized(3)
pub const narrow_patch = Faulty.resized(-1)
pub const lost_send = Faulty.damaged(:sends, :last_of(0), :dropped)
pub const lost_receive = Faulty.damaged(:receives, :last_of(0), :dropped)
pub const repeated_send = Faulty.damaged(:sends, :first_of(0), :doubled)
pub const repeated_receive = Faulty.damaged(:receives, :first_of(0), :doubled)
pub const foreign_send = Faulty.misfiled(:sends)
pub const foreign_receive = Faulty.misfiled(:receives)

pub Faulty is Formulas {
  fn patch(self, layout: Layout, rank: Int) -> Patch {
    if self is :recut(patches) { return patches[rank] }

    var patch = New {}.patch(layout, rank)
    if rank == 0 and self is :resized(extra_columns) { patch.columns.end += extra_columns }
    patch
  }

  fn owners(self, layout: Layout, columns: Span, row: Int) -> List<Int> {
    if self is :recut(patches) {
      // It names the first patch that has the cell, or else no rank.
      return List.filled_by(columns.size(), at => {
        patches.find_where(patch => patch.has(columns.start + at, row)) else -1
      })
    }

    var owners = New {}.owners(layout, columns, row)
    if self is :wrong_owner and owners[0] == 0 { owners[0] = 1 }
    owners
  }

  fn sends(self, layout: Layout, rank: Int) -> List<Transfer> {
    @list(:sends, rank, other => New {}.sends(layout, other))
  }

  fn receives(self, layout: Layout, rank: Int) -> List<Transfer> {
    @list(:receives, rank, other => New {}.receives(layout, other))
  }
}

fn Faulty.list(
  self,
  asked: Side,
  rank: Int,
  right_list: fn(Int) -> List<Transfer>,
) -> List<Transfer> {
  var messages = right_list(rank)
  match self {
    :misfiled(side) if side.includes(asked) => {
      if rank == 0 { messages.append(right_list(1)) }
      if rank == 1 { messages.clear() }
    }
    :reversed(side, at_rank) if side.includes(asked) and rank == at_rank => messages.reverse()
    :damaged(side, pick, damage) if side.includes(asked) => {
      if pick.find(rank, messages) is some(at) { damage.apply(edit messages, at) }
    }
    else => {}
  }

  messages
}

fn Side.includes(self, asked: Side) -> Bool { self is :both or self == asked }

fn Pick.find(self, rank: Int, messages: [Transfer]) -> Int? {
  match self {
    :first_of(picked) if picked == rank => 0
    :last_of(picked) if picked == rank => messages.size - 1
    :exactly(message) => messages.find(message)
    else => none
  }
}

fn Damage.apply(self, edit messages: List<Transfer>, at: Int) {
  match self {
    :dropped => _ = messages.remove(at)
    :doubled => messages.push(messages[at])
    :wrong_sender => messages[at].sender += 1
    :wrong_receiver => messages[at].receiver += 1
    :taller => messages[at].cells.rows.end += 1
    :on_another_lap => messages[at].laps += 1
  }
}

// Gives the same answers in place of the C module, as in `with Legacy = AsModule { mistake }`.
pub data AsModule { mistake: Faulty }

pub AsModule is Legacy {
  fn patch(self, layout: Layout, rank: Int) -> Rect { @mistake.patch(layout, rank) }

  fn owners(self, layout: Layout, columns: Span, row: Int) -> List<Int> {
    @mistake.owners(layout, columns, row)
  }

  fn sends(self, layout: Layout, rank: Int) -> List<Transfer> { @mistake.sends(layout, rank) }

  fn receives(self, layout: Layout, rank: Int) -> List<Transfer> { @mistake.receives(layout, rank) }
}
