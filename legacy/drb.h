/* The laboratory's older library for detector readout blocks. FORMAT.md describes the bytes. */
#ifndef DRB_H
#define DRB_H

#include <stdbool.h>
#include <stddef.h>
#include <stdint.h>

#define DRB_MAGIC "DRB1"

enum {
  DRB_CHANNELS = 16,
  DRB_HEADER_SIZE = 19,
  DRB_MAX_RECORDS_SIZE = 65535,
  DRB_CRC_SIZE = 4,
  DRB_TRAILER_SIZE = DRB_CRC_SIZE + 1,
  DRB_END_MARK = 0xe0,

  /* Where the header's fields are. */
  DRB_AT_BOARD = 4,
  DRB_AT_SEQUENCE = 5,
  DRB_AT_CLOCK = 9,
  DRB_AT_TICKS = 13,
  DRB_AT_RECORDS_SIZE = 17,

  /* The kinds of record, and their sizes. A run's doesn't count its samples. */
  DRB_RUN = 1,
  DRB_MARKER = 2,
  DRB_UNLOCK = 3,
  DRB_RUN_SIZE = 8,
  DRB_MARKER_SIZE = 11,
  DRB_UNLOCK_SIZE = 5,

  DRB_MAX_SAMPLES = DRB_MAX_RECORDS_SIZE / 2
};

typedef enum { DRB_OK, DRB_BAD_ARGUMENT, DRB_END, DRB_WRONG_BOARD } drb_status;

uint32_t drb_crc32(const uint8_t *data, size_t size);

/* Writing */

typedef struct {
  uint8_t board;
  uint32_t sequence;    /* the number of the first block */
  uint32_t clock;       /* what the board's clock reads at first */
  uint32_t block_ticks; /* how long a block is, unless it fills up sooner */
  uint16_t threshold;   /* samples below this are quiet */
} drb_setup;

typedef struct drb_writer drb_writer;

/* Receives each finished block. The bytes are valid only during the call. */
typedef void drb_sink(void *context, const uint8_t *block, size_t size);

/* Returns NULL if block_ticks is 0, or if there's no memory. */
drb_writer *drb_writer_new(drb_setup setup, drb_sink *sink, void *context);
void drb_writer_free(drb_writer *writer);

/* These three happen at the current tick, which takes one sample for each channel, and one marker
   or unlock. A channel that isn't given a sample is quiet. */
drb_status drb_put_sample(drb_writer *writer, uint8_t channel, uint16_t value);
drb_status drb_put_marker(drb_writer *writer, uint64_t time);
drb_status drb_put_unlock(drb_writer *writer);

void drb_advance(drb_writer *writer, uint32_t ticks);

/* Ends the current tick, and sends the block that it's in. */
void drb_flush(drb_writer *writer);

/* Reading */

typedef struct {
  const uint8_t *data;
  size_t size;
  uint8_t board;
} drb_block;

/* Finds the first intact block at or after *at, and moves *at past it. */
bool drb_next_block(const uint8_t *data, size_t size, size_t *at, drb_block *block);

typedef struct {
  uint32_t clock;
  uint16_t value;
  uint8_t channel;
} drb_sample;

/* Reads the blocks of a single board. Set the first three fields, and leave `at` zero. */
typedef struct {
  uint8_t board;
  const uint8_t *data;
  size_t size;
  size_t at;
} drb_reader;

/* Gives the samples of the next intact block, in the order that they're stored. It knows nothing of
   pulses or markers. Returns DRB_OK, DRB_END, or DRB_WRONG_BOARD for another board's block. */
drb_status drb_read(drb_reader *reader, drb_sample samples[DRB_MAX_SAMPLES], size_t *count);

#endif
