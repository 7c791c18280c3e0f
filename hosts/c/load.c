// Pushes long streams through the library, checks every message, and prints how long each took.
#include <stdio.h>
#include <stdlib.h>
#include <string.h>
#include <time.h>
#include "gsm_tables.h"
#include "joiner.h"

enum { SEPTETS_PER_PART = 153, PARTS_PER_MS = 2 };

typedef struct {
  const char *name;
  int messages, senders, references;
  int total;        // How many parts each message has,
  int sent;         // and how many of those arrive, from the last one back.
  int interleaved;  // How many messages are on their way at once.
  int copies;       // How many times each part arrives.
} Stream;

typedef struct { long whole, incomplete, dropped; } Tally;

static void expect(bool is_true, const char *what) {
  if (is_true) return;
  printf("FAILED: %s\n", what);
  exit(1);
}

// A part's text names its message and number. These characters have the same codes as in ASCII.
static void write_text(char text[SEPTETS_PER_PART], int message, int number) {
  memset(text, 'x', SEPTETS_PER_PART);
  text[sprintf(text, "%d %d", message, number)] = ' ';
}

static void check(const Stream *stream, joiner_MessageList messages, Tally *tally) {
  for (size_t i = 0; i < messages.size; i++) {
    const joiner_Content *content = &messages.data[i].content;
    if (content->kind == joiner_Content_incomplete) {
      expect(content->incomplete.gaps.size == (size_t)(stream->total - stream->sent), "the gaps are listed");
      tally->incomplete++;
      continue;
    }

    expect(content->kind == joiner_Content_whole, "nothing is doubtful");
    expect(content->whole.size == (size_t)stream->total * SEPTETS_PER_PART, "the text has its full size");
    char text[SEPTETS_PER_PART + 1] = {0};
    int message = atoi(memcpy(text, content->whole.data, SEPTETS_PER_PART));
    for (int n = 0; n < stream->total; n++) {
      write_text(text, message, n + 1);
      expect(memcmp(text, content->whole.data + n * SEPTETS_PER_PART, SEPTETS_PER_PART) == 0, "the text is right");
    }
    tally->whole++;
  }
  joiner_drop_MessageList(&messages);
}

static void send(joiner_Joiner *joiner, const Stream *stream, int message, int number, int64_t now, Tally *tally) {
  char sender[16], text[SEPTETS_PER_PART];
  int sender_size = sprintf(sender, "254%09d", message % stream->senders);
  uint8_t reference = message / stream->senders % stream->references;
  uint8_t data[141] = {160, 5, 0, 3, reference, stream->total, number};
  write_text(text, message, number);
  for (int i = 0; i < SEPTETS_PER_PART; i++) {
    int bit = (7 + i) * 7;
    data[1 + bit / 8] |= text[i] << bit % 8;
    if (bit % 8 > 1) data[2 + bit / 8] |= text[i] >> (8 - bit % 8);
  }

  joiner_Part part = {
    .sender = {(const uint8_t *)sender, sender_size},
    .arrived_at_ms = now,
    .has_header = true,
    .user_data = {data, sizeof data},
  };
  for (int copy = 0; copy < stream->copies; copy++) {
    joiner_ReceiptOrRefusal pushed = joiner_Joiner_push(joiner, &part);
    expect(pushed.kind == joiner_ReceiptOrRefusal_ok, "the part is accepted");
    tally->dropped += pushed.ok.is_retransmission;
    check(stream, pushed.ok.messages, tally);
  }
}

static void run(const Stream *stream) {
  joiner_Settings settings = {.wait_ms = 30 * 1000, .remember_ms = 2 * 60 * 1000};
  joiner_JoinerOrBadSetup made = joiner_Joiner_new(&settings, (joiner_TableSlice){gsm_tables, GSM_TABLE_COUNT});
  expect(made.kind == joiner_JoinerOrBadSetup_ok, "the setup is accepted");

  clock_t start = clock();
  Tally tally = {0};
  long parts = 0;
  for (int first = 0; first < stream->messages; first += stream->interleaved) {
    for (int number = stream->total; number > stream->total - stream->sent; number--) {
      for (int message = first; message < first + stream->interleaved; message++) {
        send(&made.ok, stream, message, number, parts++ / PARTS_PER_MS, &tally);
      }
    }
  }
  check(stream, joiner_Joiner_flush(&made.ok), &tally);
  joiner_drop_Joiner(&made.ok);

  expect(tally.whole + tally.incomplete == stream->messages, "every message comes out once");
  expect(tally.dropped == parts * (stream->copies - 1), "every copy is dropped");
  double seconds = (double)(clock() - start) / CLOCKS_PER_SEC;
  printf("%s: %ld pushes in %.2f s\n", stream->name, parts * stream->copies, seconds);
}

int main(void) {
  const Stream streams[] = {
    // name, messages, senders, references, total, sent, interleaved, copies
    {"many senders", 500000, 100000, 256, 3, 3, 10000, 1},
    {"every part twice", 200000, 100000, 256, 3, 3, 10000, 2},
    {"the longest messages", 2000, 10, 256, 255, 255, 100, 1},
    {"the longest, with a part lost", 2000, 10, 256, 255, 254, 100, 1},
    {"one reference, reused at once", 300000, 1, 1, 2, 2, 1, 1},
    {"one reference, always in conflict", 300000, 1, 1, 2, 1, 1, 1},
    {"one part of 255, from everyone", 300000, 300000, 1, 255, 1, 1, 1},
  };
  for (size_t i = 0; i < sizeof streams / sizeof streams[0]; i++) run(&streams[i]);
}
