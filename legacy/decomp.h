/* The facility's domain decomposition, which the new formulas replace.
 *
 * Its faults are kept on purpose, since the command measures them. Don't mend them here.
 *
 * x is longitude and y is latitude. Everything counts from 0, and a range leaves out its end.
 * Ranks run along x first. */
#ifndef DECOMP_H
#define DECOMP_H

/* Needs 1 <= px <= nx and 1 <= py <= ny, and px * py has to fit in an int. */
struct decomp {
  int nx, ny; /* cells */
  int px, py; /* patches */
  int halo;   /* the border's width, in cells */
};

struct decomp_box {
  int x0, x1, y0, y1;
};

struct decomp_message {
  int from, to;
  struct decomp_box cells; /* part of the sender's patch */
  int laps;                /* the receiver puts them laps * nx columns further east */
};

#define DECOMP_MAX_MESSAGES 8

struct decomp_box decomp_patch(const struct decomp *d, int rank);

/* The rank that owns a cell on the grid. */
int decomp_owner(const struct decomp *d, int x, int y);

/* These fill in one message for each adjacent patch, and return how many there are. */
int decomp_sends(const struct decomp *d, int rank, struct decomp_message out[DECOMP_MAX_MESSAGES]);
int decomp_receives(const struct decomp *d, int rank, struct decomp_message out[DECOMP_MAX_MESSAGES]);

#endif
