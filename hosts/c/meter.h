// An allocator that counts the library's memory, and can run out of it. It's for one thread.
#ifndef METER_H
#define METER_H

#include <stddef.h>
#include <string.h>
#include "check.h"

static struct {
  size_t held;              // the bytes that the library has now
  size_t taken;             // all that it has ever been given
  size_t allowed;           // the most that it may have
  size_t allocations_left;  // how many more succeed
} meter = {.allowed = SIZE_MAX, .allocations_left = SIZE_MAX};

// This comes before each block.
typedef union {
  size_t size;
  max_align_t alignment;
} Label;

static void *meter_resize(void *block, size_t size) {
  Label *label = block ? (Label *)block - 1 : NULL;
  size_t others = meter.held - (label ? label->size : 0);
  if (meter.allocations_left == 0 || size > meter.allowed - others) return NULL;
  label = realloc(label, sizeof *label + size);
  CHECK(label);
  label->size = size;
  meter.held = others + size;
  meter.taken += size;
  meter.allocations_left--;
  return label + 1;
}

static void *meter_allocate(size_t size) { return meter_resize(NULL, size); }

static void *meter_allocate_zeros(size_t size) {
  void *block = meter_allocate(size);
  return block ? memset(block, 0, size) : NULL;
}

static void meter_release(void *block) {
  if (!block) return;
  Label *label = (Label *)block - 1;
  meter.held -= label->size;
  free(label);
}

static const harbor_Allocator metered = {meter_allocate, meter_allocate_zeros, meter_resize, meter_release};

#endif
