/* Turns one board's samples into blocks, leaving out the quiet ones. */
#include <stdlib.h>
#include <string.h>
#include "drb.h"

/* The most that one tick can add to a block: a new run on every channel, and a marker. */
enum { MAX_TICK_SIZE = DRB_CHANNELS * (DRB_RUN_SIZE + 2) + DRB_MARKER_SIZE };

/* A run's size isn't known until it ends, so it's kept aside until then. */
typedef struct {
  uint32_t offset;
  uint16_t count;
  uint16_t samples[DRB_MAX_SAMPLES];
} open_run;

struct drb_writer {
  drb_setup setup; /* its sequence and clock are those of the current block */
  drb_sink *sink;
  void *context;
  uint32_t offset;      /* the current tick */
  bool has_signal;      /* whether the current tick has had its marker or unlock */
  size_t written_size;  /* of the records in `block` */
  size_t promised_size; /* of those and the open runs */
  open_run runs[DRB_CHANNELS];
  uint8_t block[DRB_HEADER_SIZE + DRB_MAX_RECORDS_SIZE + DRB_TRAILER_SIZE];
};

static void store(uint8_t *to, uint64_t value, int size) {
  for (int i = 0; i < size; i++) to[i] = (uint8_t)(value >> (8 * i));
}

static void append(drb_writer *writer, uint64_t value, int size) {
  store(writer->block + DRB_HEADER_SIZE + writer->written_size, value, size);
  writer->written_size += size;
}

static void close_run(drb_writer *writer, uint8_t channel) {
  open_run *run = &writer->runs[channel];
  if (run->count == 0) return;

  append(writer, DRB_RUN, 1);
  append(writer, run->offset, 4);
  append(writer, channel, 1);
  append(writer, run->count, 2);
  for (int i = 0; i < run->count; i++) append(writer, run->samples[i], 2);
  run->count = 0;
}

/* Sends the ticks before the current one, and starts a new block. */
static void send_block(drb_writer *writer) {
  for (uint8_t channel = 0; channel < DRB_CHANNELS; channel++) close_run(writer, channel);

  uint8_t *block = writer->block;
  size_t size = DRB_HEADER_SIZE + writer->written_size;
  memcpy(block, DRB_MAGIC, 4);
  store(block + DRB_AT_BOARD, writer->setup.board, 1);
  store(block + DRB_AT_SEQUENCE, writer->setup.sequence, 4);
  store(block + DRB_AT_CLOCK, writer->setup.clock, 4);
  store(block + DRB_AT_TICKS, writer->offset, 4);
  store(block + DRB_AT_RECORDS_SIZE, writer->written_size, 2);
  store(block + size, drb_crc32(block, size), DRB_CRC_SIZE);
  block[size + DRB_CRC_SIZE] = DRB_END_MARK;
  writer->sink(writer->context, block, size + DRB_TRAILER_SIZE);

  writer->setup.sequence++;
  writer->setup.clock += writer->offset;
  writer->offset = 0;
  writer->written_size = writer->promised_size = 0;
}

drb_writer *drb_writer_new(drb_setup setup, drb_sink *sink, void *context) {
  if (setup.block_ticks == 0) return NULL;
  drb_writer *writer = calloc(1, sizeof *writer);
  if (!writer) return NULL;

  writer->setup = setup;
  writer->sink = sink;
  writer->context = context;
  return writer;
}

void drb_writer_free(drb_writer *writer) { free(writer); }

drb_status drb_put_sample(drb_writer *writer, uint8_t channel, uint16_t value) {
  if (channel >= DRB_CHANNELS) return DRB_BAD_ARGUMENT;
  open_run *run = &writer->runs[channel];
  uint32_t run_end = run->offset + run->count;
  if (run->count > 0 && run_end > writer->offset) return DRB_BAD_ARGUMENT;
  if (value < writer->setup.threshold) return DRB_OK;

  if (run_end != writer->offset) close_run(writer, channel);
  if (run->count == 0) {
    run->offset = writer->offset;
    writer->promised_size += DRB_RUN_SIZE;
  }
  run->samples[run->count++] = value;
  writer->promised_size += 2;
  return DRB_OK;
}

static void begin_signal(drb_writer *writer, uint8_t kind, size_t size) {
  append(writer, kind, 1);
  append(writer, writer->offset, 4);
  writer->promised_size += size;
  writer->has_signal = true;
}

drb_status drb_put_marker(drb_writer *writer, uint64_t time) {
  if (writer->has_signal || time >> 48 != 0) return DRB_BAD_ARGUMENT;
  begin_signal(writer, DRB_MARKER, DRB_MARKER_SIZE);
  append(writer, time, 6);
  return DRB_OK;
}

drb_status drb_put_unlock(drb_writer *writer) {
  if (writer->has_signal) return DRB_BAD_ARGUMENT;
  begin_signal(writer, DRB_UNLOCK, DRB_UNLOCK_SIZE);
  return DRB_OK;
}

void drb_advance(drb_writer *writer, uint32_t ticks) {
  while (ticks > 0) {
    uint32_t ticks_left = writer->setup.block_ticks - writer->offset;
    uint32_t step = ticks < ticks_left ? ticks : ticks_left;
    writer->offset += step;
    writer->has_signal = false;
    ticks -= step;

    bool is_full = writer->promised_size > DRB_MAX_RECORDS_SIZE - MAX_TICK_SIZE;
    if (step == ticks_left || is_full) send_block(writer);
  }
}

void drb_flush(drb_writer *writer) {
  drb_advance(writer, 1);
  if (writer->offset > 0) send_block(writer);
}
