// The old channel planner. Cells are numbered from 0, in the order of their list.
#ifndef CHANPLAN_H
#define CHANPLAN_H

#include <stdbool.h>
#include <stddef.h>
#include <stdint.h>

// How strongly a cell was heard at one spot of the survey.
struct cp_reading { size_t spot, cell; double dbm; };

// Two cells whose channels have to differ by at least `gap`. `first` is the lower number.
struct cp_pair { size_t first, second; int gap; };

typedef void cp_pair_handler(void *context, struct cp_pair pair);

// Passes each interfering pair to `found`, once. Every reading's cell has to be below `cell_count`.
// Reorders the readings. Returns false if memory runs out.
bool cp_interference(struct cp_reading *readings, size_t reading_count, size_t cell_count,
                     cp_pair_handler *found, void *context);

// Gives each cell, in list order, the lowest channel from 1 to `channel_count` that's clear of the
// cells before it, or 0 if there's none. What the cells had before doesn't count. Reorders the
// pairs. Returns false if memory runs out.
bool cp_assign(struct cp_pair *pairs, size_t pair_count, size_t cell_count, int64_t channel_count,
               int64_t *channels);

#endif
