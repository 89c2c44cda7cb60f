// The C side of legacy.stet. It only converts types. The port's rules keep each number within an int.
// files: legacy
// cc: -Ilegacy legacy/decomp.c
#include "decomp.h"
#include "stet.h"

static struct decomp to_decomp(Layout layout) {
  return (struct decomp){
      .nx = layout.columns, .ny = layout.rows, .px = layout.across, .py = layout.down, .halo = layout.border};
}

static Rect to_rect(struct decomp_box box) {
  return (Rect){.columns = {.start = box.x0, .end = box.x1}, .rows = {.start = box.y0, .end = box.y1}};
}

static TransferList to_transfers(const struct decomp_message *messages, int count) {
  TransferList transfers = {0};
  for (int i = 0; i < count; i++) {
    struct decomp_message m = messages[i];
    stet_push(&transfers, (Transfer){.sender = m.from, .receiver = m.to, .cells = to_rect(m.cells), .laps = m.laps});
  }
  return transfers;
}

static Rect legacy_patch(Layout layout, int64_t rank) {
  struct decomp d = to_decomp(layout);
  return to_rect(decomp_patch(&d, rank));
}

static IntList legacy_owners(Layout layout, Span columns, int64_t row) {
  struct decomp d = to_decomp(layout);
  IntList owners = {0};
  for (int64_t column = columns.start; column < columns.end; column++) {
    stet_push(&owners, decomp_owner(&d, column, row));
  }
  return owners;
}

static TransferList legacy_sends(Layout layout, int64_t rank) {
  struct decomp d = to_decomp(layout);
  struct decomp_message messages[DECOMP_MAX_MESSAGES];
  return to_transfers(messages, decomp_sends(&d, rank, messages));
}

static TransferList legacy_receives(Layout layout, int64_t rank) {
  struct decomp d = to_decomp(layout);
  struct decomp_message messages[DECOMP_MAX_MESSAGES];
  return to_transfers(messages, decomp_receives(&d, rank, messages));
}
