// Answers the port in legacy.stet, by translating to and from the old module's types.
// files: legacy
// cc: -Ilegacy legacy/chanplan.c
#include <stdlib.h>
#include "chanplan.h"
#include "stet.h"

static void add_pair(void *list, struct cp_pair pair) {
  PairList *pairs = list;
  stet_push(pairs, (Pair){.first = pair.first, .second = pair.second, .gap = pair.gap});
}

static PairList legacy_interfering_pairs(int64_t cell_count, ReadingList readings) {
  struct cp_reading *survey = stet_allocate(readings.size * sizeof *survey);
  for (size_t i = 0; i < readings.size; i++) {
    Reading reading = readings.data[i];
    survey[i] = (struct cp_reading){.spot = reading.spot, .cell = reading.cell, .dbm = reading.dbm};
  }

  PairList pairs = {0};
  if (!cp_interference(survey, readings.size, cell_count, add_pair, &pairs)) abort();
  return pairs;
}

static IntList legacy_list_order_channels(int64_t cell_count, PairList pairs, int64_t channel_count) {
  struct cp_pair *map = stet_allocate(pairs.size * sizeof *map);
  for (size_t i = 0; i < pairs.size; i++) {
    Pair pair = pairs.data[i];
    map[i] = (struct cp_pair){.first = pair.first, .second = pair.second, .gap = pair.gap};
  }

  IntList channels = {.data = stet_allocate(cell_count * sizeof(int64_t)), .size = cell_count};
  if (!cp_assign(map, pairs.size, cell_count, channel_count, channels.data)) abort();
  return channels;
}
