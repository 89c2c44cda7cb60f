#include "decomp.h"

/* Every patch gets n / p cells, and the last one gets the leftovers too. */
static void split(int n, int p, int i, int *start, int *end) {
  *start = i * (n / p);
  *end = i == p - 1 ? n : *start + n / p;
}

static int locate(int n, int p, int cell) {
  int i = cell / (n / p);
  return i < p ? i : p - 1;
}

struct decomp_box decomp_patch(const struct decomp *d, int rank) {
  struct decomp_box box;
  split(d->nx, d->px, rank % d->px, &box.x0, &box.x1);
  split(d->ny, d->py, rank / d->px, &box.y0, &box.y1);
  return box;
}

int decomp_owner(const struct decomp *d, int x, int y) {
  return locate(d->ny, d->py, y) * d->px + locate(d->nx, d->px, x);
}

/* Narrows a range to the strip along its low (-1) or high (+1) edge. If the range is thinner than
 * the halo, the rest of the halo is never sent. */
static void edge(int side, int halo, int *start, int *end) {
  if (*end - *start <= halo) return;
  if (side < 0) *end = *start + halo;
  if (side > 0) *start = *end - halo;
}

static struct decomp_box strip(const struct decomp *d, int rank, int dx, int dy) {
  struct decomp_box box = decomp_patch(d, rank);
  edge(dx, d->halo, &box.x0, &box.x1);
  edge(dy, d->halo, &box.y0, &box.y1);
  return box;
}

/* Assumes that a halo touches only the eight adjacent patches. */
static int exchange(const struct decomp *d, int rank, int sending, struct decomp_message *out) {
  int count = 0;
  if (d->halo == 0) return 0;

  for (int dy = -1; dy <= 1; dy++) {
    for (int dx = -1; dx <= 1; dx++) {
      int i = rank % d->px + dx, j = rank / d->px + dy;
      if ((dx == 0 && dy == 0) || j < 0 || j >= d->py) continue;

      int laps = i < 0 ? -1 : i >= d->px ? 1 : 0;
      int other = j * d->px + (i - laps * d->px);
      if (sending) {
        out[count++] = (struct decomp_message){rank, other, strip(d, rank, dx, dy), -laps};
      } else {
        out[count++] = (struct decomp_message){other, rank, strip(d, other, -dx, -dy), laps};
      }
    }
  }
  return count;
}

int decomp_sends(const struct decomp *d, int rank, struct decomp_message out[DECOMP_MAX_MESSAGES]) {
  return exchange(d, rank, 1, out);
}

int decomp_receives(const struct decomp *d, int rank, struct decomp_message out[DECOMP_MAX_MESSAGES]) {
  return exchange(d, rank, 0, out);
}
