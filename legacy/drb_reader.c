/* Lists the samples in one board's blocks. */
#include <string.h>
#include "drb.h"

static uint32_t load(const uint8_t *from, int size) {
  uint32_t value = 0;
  for (int i = 0; i < size; i++) value |= (uint32_t)from[i] << (8 * i);
  return value;
}

/* Returns false if a record breaks a rule. If `samples` is NULL, they're only counted. */
static bool walk_records(const uint8_t *block, drb_sample *samples, size_t *count) {
  uint32_t clock = load(block + DRB_AT_CLOCK, 4), ticks = load(block + DRB_AT_TICKS, 4);
  const uint8_t *record = block + DRB_HEADER_SIZE;
  size_t left = load(block + DRB_AT_RECORDS_SIZE, 2);
  uint32_t channel_free_from[DRB_CHANNELS] = {0}, signal_free_from = 0;

  *count = 0;
  while (left > 0) {
    uint8_t kind = record[0];
    size_t size = kind == DRB_RUN      ? DRB_RUN_SIZE
                  : kind == DRB_MARKER ? DRB_MARKER_SIZE
                  : kind == DRB_UNLOCK ? DRB_UNLOCK_SIZE
                                       : 0;
    if (size == 0 || size > left) return false;
    uint32_t offset = load(record + 1, 4);
    if (offset >= ticks) return false;

    if (kind == DRB_RUN) {
      uint8_t channel = record[5];
      uint32_t length = load(record + 6, 2);
      size += 2 * length;
      if (size > left || length == 0 || length > ticks - offset) return false;
      if (channel >= DRB_CHANNELS || offset < channel_free_from[channel]) return false;
      channel_free_from[channel] = offset + length;

      for (uint32_t i = 0; samples && i < length; i++) {
        uint16_t value = (uint16_t)load(record + DRB_RUN_SIZE + 2 * i, 2);
        samples[*count + i] = (drb_sample){clock + offset + i, value, channel};
      }
      *count += length;
    } else {
      if (offset < signal_free_from) return false;
      signal_free_from = offset + 1;
    }

    record += size;
    left -= size;
  }
  return true;
}

/* Returns the size of the intact block that starts here, or 0 if none does. */
static size_t intact_size(const uint8_t *data, size_t left) {
  if (left < DRB_HEADER_SIZE + DRB_TRAILER_SIZE || memcmp(data, DRB_MAGIC, 4) != 0) return 0;

  size_t size = DRB_HEADER_SIZE + load(data + DRB_AT_RECORDS_SIZE, 2), count;
  if (size + DRB_TRAILER_SIZE > left || load(data + DRB_AT_TICKS, 4) == 0) return 0;
  if (data[size + DRB_CRC_SIZE] != DRB_END_MARK || !walk_records(data, NULL, &count)) return 0;
  if (drb_crc32(data, size) != load(data + size, DRB_CRC_SIZE)) return 0;
  return size + DRB_TRAILER_SIZE;
}

bool drb_next_block(const uint8_t *data, size_t size, size_t *at, drb_block *block) {
  for (; *at < size; ++*at) {
    const uint8_t *start = data + *at;
    size_t block_size = intact_size(start, size - *at);
    if (block_size > 0) {
      *block = (drb_block){start, block_size, start[DRB_AT_BOARD]};
      *at += block_size;
      return true;
    }
  }
  return false;
}

drb_status drb_read(drb_reader *reader, drb_sample samples[DRB_MAX_SAMPLES], size_t *count) {
  drb_block block;
  if (!drb_next_block(reader->data, reader->size, &reader->at, &block)) return DRB_END;
  if (block.board != reader->board) return DRB_WRONG_BOARD;

  walk_records(block.data, samples, count);
  return DRB_OK;
}
