// The C side of old_reader.stet.
// files: legacy
// cc: -Ilegacy legacy/drb_crc.c legacy/drb_reader.c
#include <stdlib.h>
#include <string.h>
#include "drb.h"
#include "stet.h"

enum { BOARDS = 256 };

// One board's blocks, as they'd be in a file of its own.
typedef struct {
  uint8_t *data;
  size_t size, capacity;
} BoardFile;

struct OldFile {
  BoardFile boards[BOARDS];
  drb_reader reader;
  drb_sample samples[DRB_MAX_SAMPLES];
};

static void add_block(BoardFile *file, drb_block block) {
  if (block.size > file->capacity - file->size) {
    file->capacity = 2 * (file->size + block.size);
    if (!(file->data = realloc(file->data, file->capacity))) abort();
  }
  memcpy(file->data + file->size, block.data, block.size);
  file->size += block.size;
}

static void start_board(OldFile *self, uint8_t board) {
  BoardFile *file = &self->boards[board];
  self->reader = (drb_reader){.board = board, .data = file->data, .size = file->size};
}

static void old_reader_free_OldFile(OldFile *self) {
  for (int board = 0; board < BOARDS; board++) free(self->boards[board].data);
  free(self);
}

static OldFile *old_reader_OldFile_open(Bytes contents) {
  OldFile *self = calloc(1, sizeof *self);
  if (!self) abort();

  drb_block block;
  for (size_t at = 0; drb_next_block(contents.data, contents.size, &at, &block);) {
    add_block(&self->boards[block.board], block);
  }
  start_board(self, 0);
  return self;
}

static Batch batch_of(uint8_t board, const drb_sample *samples, size_t count) {
  uint8_t *channels = stet_allocate(count * sizeof *channels);
  uint32_t *clocks = stet_allocate(count * sizeof *clocks);
  uint16_t *values = stet_allocate(count * sizeof *values);
  for (size_t i = 0; i < count; i++) {
    channels[i] = samples[i].channel;
    clocks[i] = samples[i].clock;
    values[i] = samples[i].value;
  }
  return (Batch){board, {channels, count}, {clocks, count}, {values, count}};
}

static BatchOrNone old_reader_OldFile_next_batch(OldFile *self) {
  for (;;) {
    size_t count;
    uint8_t board = self->reader.board;
    drb_status status = drb_read(&self->reader, self->samples, &count);
    if (status == DRB_OK) {
      if (count > 0) return (BatchOrNone){true, batch_of(board, self->samples, count)};
    } else if (status != DRB_END) {
      abort();  // The blocks were sorted by board.
    } else if (board < BOARDS - 1) {
      start_board(self, board + 1);
    } else {
      return (BatchOrNone){.is_some = false};
    }
  }
}
