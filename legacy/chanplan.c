#include "chanplan.h"

#include <stdlib.h>

// The gap that two cells need if both are heard at one spot, and the weaker is heard at `dbm`.
static int gap_for(double dbm) {
  if (dbm >= -60) return 3;
  if (dbm >= -70) return 2;
  if (dbm >= -80) return 1;
  return 0;
}

static int compare(size_t a, size_t b) { return (a > b) - (a < b); }

static int by_spot(const void *a, const void *b) {
  return compare(((const struct cp_reading *)a)->spot, ((const struct cp_reading *)b)->spot);
}

static int by_cell(const void *a, const void *b) {
  return compare((*(const struct cp_reading *const *)a)->cell,
                 (*(const struct cp_reading *const *)b)->cell);
}

bool cp_interference(struct cp_reading *readings, size_t reading_count, size_t cell_count,
                     cp_pair_handler *found, void *context) {
  if (reading_count == 0) return true;

  const struct cp_reading **in_cell_order = calloc(reading_count, sizeof *in_cell_order);
  int *gaps = calloc(cell_count, sizeof *gaps);         // From the current cell to each later one.
  size_t *rivals = calloc(cell_count, sizeof *rivals);  // The cells whose gap isn't 0.
  bool has_memory = in_cell_order && gaps && rivals;
  if (!has_memory) goto done;

  qsort(readings, reading_count, sizeof *readings, by_spot);
  for (size_t i = 0; i < reading_count; i++) in_cell_order[i] = &readings[i];
  qsort(in_cell_order, reading_count, sizeof *in_cell_order, by_cell);

  for (size_t i = 0; i < reading_count;) {
    size_t cell = in_cell_order[i]->cell, rival_count = 0;
    for (; i < reading_count && in_cell_order[i]->cell == cell; i++) {
      const struct cp_reading *own = in_cell_order[i], *other = own;
      while (other > readings && other[-1].spot == own->spot) other--;
      for (; other < readings + reading_count && other->spot == own->spot; other++) {
        int gap = gap_for(own->dbm < other->dbm ? own->dbm : other->dbm);
        if (other->cell <= cell || gap <= gaps[other->cell]) continue;
        if (gaps[other->cell] == 0) rivals[rival_count++] = other->cell;
        gaps[other->cell] = gap;
      }
    }

    for (size_t r = 0; r < rival_count; r++) {
      found(context, (struct cp_pair){cell, rivals[r], gaps[rivals[r]]});
      gaps[rivals[r]] = 0;
    }
  }

done:
  free(in_cell_order);
  free(gaps);
  free(rivals);
  return has_memory;
}

static int by_second(const void *a, const void *b) {
  return compare(((const struct cp_pair *)a)->second, ((const struct cp_pair *)b)->second);
}

bool cp_assign(struct cp_pair *pairs, size_t pair_count, size_t cell_count, int64_t channel_count,
               int64_t *channels) {
  if (pair_count > 0) qsort(pairs, pair_count, sizeof *pairs, by_second);

  for (size_t cell = 0, end = 0; cell < cell_count; cell++) {
    // The earlier cells can't rule out every channel up to `highest`.
    size_t start = end;
    int64_t highest = 1;
    for (; end < pair_count && pairs[end].second == cell; end++) highest += 2 * pairs[end].gap - 1;

    bool *is_taken = calloc(highest + 1, sizeof *is_taken);
    if (!is_taken) return false;
    for (size_t i = start; i < end; i++) {
      int64_t theirs = channels[pairs[i].first];
      if (theirs == 0) continue;
      for (int64_t c = theirs - pairs[i].gap + 1; c < theirs + pairs[i].gap; c++) {
        if (c >= 1 && c <= highest) is_taken[c] = true;
      }
    }

    int64_t channel = 1;
    while (is_taken[channel]) channel++;
    channels[cell] = channel <= channel_count ? channel : 0;
    free(is_taken);
  }

  return true;
}
