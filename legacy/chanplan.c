#include "chanplan.h"

#include <stdlib.h>

// The gap that two cells need if both are heard at one spot, and the weaker is heard at `dbm`.
static int gap_for(double dbm) {
  if (dbm >= -60) return 3;
  if (dbm >= -70) return 2;
  if (dbm >= -80) return 1;
  return 0;
}

static int compare(size_t a, size_t b) { return (a > b) - (a < b); }

static int by_spot(const void *a, const void *b) {
  return compare(((const struct cp_reading *)a)->spot, ((const struct cp_reading *)b)->spot);
}

static int by_cell(const void *a, const void *b) {
  return compare((*(const struct cp_reading *const *)a)->cell,
                 (*(const struct cp_reading *const *)b)->cell);
}

bool cp_interference(struct cp_reading *readings, size_t reading_count, size_t cell_count,
                     cp_pair_handler *found, void *context) {
  if (reading_count == 0) return true;

  const struct cp_reading **in_cell_order = calloc(reading_count, sizeof *in_cell_order);
  int *gaps = calloc(cell_count, sizeof *gaps);         // From the current cell to each later one.
  size_t *rivals = calloc(cell_count, sizeof *rivals);  // The cells whose gap isn't 0.
  bool has_memory = in_cell_order && gaps && rivals;
  if (!has_memory) goto done;

  qsort(readings, reading_count, sizeof *readings, by_spot);
  for (size_t i = 0; i < reading_count; i++) in_cell_order[i] = &readings[i];
  qsort(in_cell_order, reading_count, sizeof *in_cell_order, by_cell);

  for (size_t i = 0; i < reading_count;) {
    size_t cell = in_cell_order[i]->cell, rival_count = 0;
    for (; i < reading_count && in_cell_order[i]->cell == cell; i++) {
      const struct cp_reading *own = in_cell_order[i], *other = own;
      while (other > readings && other[-1].spot == own->spot) other--;
      for (; other < readings + reading_count && other->spot == own->spot; other++) {
        int gap = gap_for(own->dbm < other->dbm ? own->dbm : other->dbm);
        if (other->cell <= cell || gap <= gaps[other->cell]) continue;
        if (gaps[other->cell] == 0) rivals[rival_count++] = other->cell;
        gaps[other->cell] = gap;
      }
    }

    for (size_t r = 0; r < rival_count; r++) {
      found(context, (struct cp_pair){cell, rivals[r], gaps[rivals[r]]});
      gaps[rivals[r]] = 0;
    }
  }

done:
  free(in_cell_order);
  free(gaps);
  free(rivals);
  return has_memory;
}
