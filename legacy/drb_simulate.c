/* drb_simulate BOARDS MARKERS > FILE

   Writes a practice run, with a marker every 1,000,000 ticks. The boards' clocks drift, and wrap
   early on. A particle crosses every board each 1,000 ticks, and between two particles one board
   has a pulse of noise. Halfway between the second marker and the third, board 1 loses a block and
   board 2's clock loses its lock. */
#include <stdio.h>
#include <stdlib.h>
#include "drb.h"

enum {
  MAX_BOARDS = 256,
  MAX_MARKERS = 1000000,
  MARKER_PERIOD = 1000000,
  PARTICLE_PERIOD = 1000,
  FAULT_TIME = 1500000
};

typedef struct {
  drb_writer *writer;
  int drift_ppm;
  int64_t tick; /* how many have passed */
  bool loses_next_block;
} board;

static void write_block(void *context, const uint8_t *block, size_t size) {
  board *from = context;
  if (!from->loses_next_block) fwrite(block, 1, size, stdout);
  from->loses_next_block = false;
}

static void wait_until(board *self, int64_t shared_time) {
  int64_t tick = shared_time + shared_time * self->drift_ppm / 1000000;
  drb_advance(self->writer, (uint32_t)(tick - self->tick));
  self->tick = tick;
}

/* The first and the last sample of the shape are quiet. */
static void put_pulse(board *self, uint8_t channel, int height) {
  static const int shape[] = {1, 30, 85, 100, 78, 55, 36, 22, 12, 1};
  for (size_t i = 0; i < sizeof shape / sizeof *shape; i++) {
    drb_put_sample(self->writer, channel, (uint16_t)(height * shape[i] / 100));
    drb_advance(self->writer, 1);
    self->tick++;
  }
}

static long number_up_to(const char *text, long limit) {
  char *end;
  long number = strtol(text, &end, 10);
  return *end == '\0' && number >= 1 && number <= limit ? number : 0;
}

int main(int argc, char **argv) {
  long board_count = argc == 3 ? number_up_to(argv[1], MAX_BOARDS) : 0;
  long marker_count = argc == 3 ? number_up_to(argv[2], MAX_MARKERS) : 0;
  if (board_count == 0 || marker_count == 0) {
    fprintf(stderr, "usage: drb_simulate BOARDS MARKERS > FILE, with 1 to %d and 1 to %d\n",
            MAX_BOARDS, MAX_MARKERS);
    return 2;
  }

  static board boards[MAX_BOARDS];
  for (int n = 0; n < board_count; n++) {
    drb_setup setup = {
      .board = (uint8_t)n,
      .clock = UINT32_MAX - 300000 - 7777 * n,
      .block_ticks = 10007,
      .threshold = 20,
    };
    boards[n].drift_ppm = n * 37 % 81 - 40;
    if (!(boards[n].writer = drb_writer_new(setup, write_block, &boards[n]))) abort();
  }

  for (int64_t time = 0; time < (int64_t)marker_count * MARKER_PERIOD; time += PARTICLE_PERIOD) {
    int64_t particle = time / PARTICLE_PERIOD;
    for (int n = 0; n < board_count; n++) {
      board *self = &boards[n];
      wait_until(self, time);
      if (time % MARKER_PERIOD == 0) drb_put_marker(self->writer, time);
      if (time == FAULT_TIME && n == 1) self->loses_next_block = true;
      if (time == FAULT_TIME && n == 2) drb_put_unlock(self->writer);

      wait_until(self, time + 100);
      put_pulse(self, particle % DRB_CHANNELS, 500 + (int)(particle % 1000));
      if (particle % board_count == n) {
        wait_until(self, time + 600);
        put_pulse(self, 0, 200);
      }
    }
  }

  for (int n = 0; n < board_count; n++) {
    drb_flush(boards[n].writer);
    drb_writer_free(boards[n].writer);
  }
  if (fflush(stdout) != 0 || ferror(stdout)) {
    perror("drb_simulate");
    return 1;
  }
  return 0;
}
