// The C side of old_writer.stet.
// files: legacy
// cc: -Ilegacy legacy/drb_crc.c legacy/drb_writer.c
#include <stdlib.h>
#include <string.h>
#include "drb.h"
#include "stet.h"

struct Writer {
  drb_writer *writer;
  size_t block_count;
  Bytes *blocks;
};

static void keep_block(void *context, const uint8_t *block, size_t size) {
  Writer *self = context;
  uint8_t *kept = malloc(size);
  self->blocks = realloc(self->blocks, (self->block_count + 1) * sizeof *self->blocks);
  if (!kept || !self->blocks) abort();
  self->blocks[self->block_count++] = (Bytes){memcpy(kept, block, size), size};
}

static void old_writer_free_Writer(Writer *self) {
  for (size_t i = 0; i < self->block_count; i++) free((void *)self->blocks[i].data);
  free(self->blocks);
  drb_writer_free(self->writer);
  free(self);
}

static Writer *old_writer_Writer_open(WriterSettings settings) {
  drb_setup old_settings = {
    .board = settings.board,
    .sequence = settings.sequence,
    .clock = settings.clock,
    .block_ticks = settings.block_ticks,
    .threshold = settings.threshold,
  };
  Writer *self = calloc(1, sizeof *self);
  if (!self || !(self->writer = drb_writer_new(old_settings, keep_block, self))) abort();
  return self;
}

static StetOutcome refused(void) { return stet_fail("this tick already has one of those"); }

static StetOutcome old_writer_Writer_sample(Writer *self, uint8_t channel, uint16_t value,
                                            StetOutcome ok(void)) {
  return drb_put_sample(self->writer, channel, value) == DRB_OK ? ok() : refused();
}

static StetOutcome old_writer_Writer_marker(Writer *self, int64_t time, StetOutcome ok(void)) {
  return drb_put_marker(self->writer, time) == DRB_OK ? ok() : refused();
}

static StetOutcome old_writer_Writer_unlock(Writer *self, StetOutcome ok(void)) {
  return drb_put_unlock(self->writer) == DRB_OK ? ok() : refused();
}

static void old_writer_Writer_advance(Writer *self, uint32_t ticks) {
  drb_advance(self->writer, ticks);
}

static BytesList old_writer_Writer_finish(Writer *self) {
  drb_flush(self->writer);
  BytesList blocks = {0};
  for (size_t i = 0; i < self->block_count; i++) {
    stet_push(&blocks, stet_bytes(self->blocks[i].data, self->blocks[i].size));
  }
  old_writer_free_Writer(self);
  return blocks;
}
