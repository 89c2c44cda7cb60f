#include "decomp.h"

/* Every patch gets n / p cells, and the last one gets the leftovers too. */
static void split(int n, int p, int i, int *start, int *end) {
  *start = i * (n / p);
  *end = i == p - 1 ? n : *start + n / p;
}

static int locate(int n, int p, int cell) {
  int i = cell / (n / p);
  return i < p ? i : p - 1;
}

struct decomp_box decomp_patch(const struct decomp *d, int rank) {
  struct decomp_box box;
  split(d->nx, d->px, rank % d->px, &box.x0, &box.x1);
  split(d->ny, d->py, rank / d->px, &box.y0, &box.y1);
  return box;
}

int decomp_owner(const struct decomp *d, int x, int y) {
  return locate(d->ny, d->py, y) * d->px + locate(d->nx, d->px, x);
}
