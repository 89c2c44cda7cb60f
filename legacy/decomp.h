/* The facility's domain decomposition, which the new formulas replace.
 *
 * Its faults are kept on purpose, since the command measures them. Don't mend them here.
 *
 * x is longitude and y is latitude. Everything counts from 0, and a range leaves out its end.
 * Ranks run along x first. */
#ifndef DECOMP_H
#define DECOMP_H

/* Needs 1 <= px <= nx and 1 <= py <= ny, and px * py has to fit in an int. */
struct decomp {
  int nx, ny; /* cells */
  int px, py; /* patches */
  int halo;   /* the border's width, in cells */
};

struct decomp_box {
  int x0, x1, y0, y1;
};

struct decomp_box decomp_patch(const struct decomp *d, int rank);

/* The rank that owns a cell on the grid. */
int decomp_owner(const struct decomp *d, int x, int y);

#endif
