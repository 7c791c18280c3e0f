// Piles parts with sent times onto one reference, checks what comes back, and fails if that's slow.
#include <stdio.h>
#include <stdlib.h>
#include <string.h>
#include <time.h>
#include "gsm_tables.h"
#include "joiner.h"

enum { MESSAGES = 100000, SPREAD_MS = 10000, REMEMBER_MS = 600000, LIMIT_SECONDS = 10 };

static joiner_Joiner joiner;
static long pushes;

static void expect(bool is_true, const char *what) {
  if (is_true) return;
  printf("FAILED: %s\n", what);
  exit(1);
}

// Pushes one of two parts. The text's characters have to have the same codes as in ASCII.
static joiner_MessageList send(int number, const char *text, int64_t now, int64_t sent) {
  int septets = 7 + (int)strlen(text);
  uint8_t data[141] = {septets, 5, 0, 3, 7, 2, number};
  for (int i = 7; i < septets; i++) {
    int bit = i * 7;
    data[1 + bit / 8] |= text[i - 7] << bit % 8;
    if (bit % 8 > 1) data[2 + bit / 8] |= text[i - 7] >> (8 - bit % 8);
  }

  joiner_Part part = {
    .sender = {(const uint8_t *)"254700000001", 12},
    .arrived_at_ms = now,
    .has_header = true,
    .user_data = {data, 1 + (septets * 7 + 7) / 8},
    .sent_at_ms = {.is_some = true, .value = sent},
  };
  joiner_ReceiptOrRefusal pushed = joiner_Joiner_push(&joiner, &part);
  expect(pushed.kind == joiner_ReceiptOrRefusal_ok && !pushed.ok.is_retransmission, "the part is accepted");
  pushes++;
  return pushed.ok.messages;
}

// Pushes a part whose text no other has.
static joiner_MessageList send_unique(int number, int64_t now, int64_t sent) {
  char text[24];
  sprintf(text, "%ld", pushes);
  return send(number, text, now, sent);
}

static void expect_messages(joiner_MessageList messages, size_t count, int kind) {
  expect(messages.size == count, "the right number of messages come back");
  for (size_t i = 0; i < count; i++) expect(messages.data[i].content.kind == kind, "each has the right form");
  joiner_drop_MessageList(&messages);
}

static void expect_nothing(joiner_MessageList messages) { expect_messages(messages, 0, 0); }

static void shuffle(int64_t times[MESSAGES]) {
  for (int i = 1; i < MESSAGES; i++) {
    int other = rand() % (i + 1);
    int64_t held = times[i];
    times[i] = times[other];
    times[other] = held;
  }
}

static void after_an_outage(void) {
  static int64_t times[MESSAGES];
  for (int i = 0; i < MESSAGES; i++) times[i] = i * INT64_C(20000);
  shuffle(times);
  for (int i = 0; i < MESSAGES; i++) expect_nothing(send(1, "Pay 100 ", 0, times[i]));

  shuffle(times);
  for (int i = 0; i < MESSAGES; i++) {
    joiner_MessageList messages = send(2, "to Ann", 0, times[i]);
    expect(messages.size == 1 && messages.data[0].content.kind == joiner_Content_whole, "each is whole");
    joiner_Text text = messages.data[0].content.whole;
    expect(text.size == 14 && memcmp(text.data, "Pay 100 to Ann", 14) == 0, "the text is right");
    expect(messages.data[0].sent_at_ms.is_some && messages.data[0].sent_at_ms.value == times[i], "it's the part's own");
    joiner_drop_MessageList(&messages);
  }
}

static void never_completed(void) {
  for (int i = 0; i < MESSAGES; i++) expect_nothing(send(1, "Pay 100 ", 0, i * INT64_C(-20000)));
  expect_messages(joiner_Joiner_expire(&joiner, 60000), MESSAGES, joiner_Content_incomplete);
}

// The second round's messages are each sent amid the first round's parts, which have lapsed but
// can't be freed yet.
static void amid_lapsed_parts(void) {
  for (int round = 0; round < 2; round++) {
    for (int i = 0; i < MESSAGES; i++) {
      int64_t now = round * REMEMBER_MS, sent = round == 0 ? i % (2 * SPREAD_MS) - SPREAD_MS : 0;
      bool has_rival = i > 0;
      expect_nothing(send_unique(1, now, sent));
      expect_messages(send_unique(2, now, sent), 1, has_rival ? joiner_Content_doubtful : joiner_Content_whole);
    }
  }
}

// Each conflict replaces the oldest message nearby with one that has this sent time.
static void replace(int count, int64_t sent) {
  for (int i = 0; i < count; i++) expect_messages(send_unique(1, 0, sent), 1, joiner_Content_incomplete);
}

// Makes `count` messages wait with one sent time, by drawing together two crowds of half the size.
static void gather(int count, int64_t sent) {
  if (count == 1) {
    expect_nothing(send_unique(1, 0, sent));
    return;
  }

  gather(count / 2, sent);
  gather(count / 2, sent + SPREAD_MS + 1);
  replace(count / 2, sent);
  replace(count / 2, sent + 1);
  replace(count, sent);
}

// A part fits every message here, which takes sent times that are forged for the purpose.
static void in_one_crowd(void) {
  gather(4096, 0);
  expect_messages(joiner_Joiner_flush(&joiner), 4096, joiner_Content_incomplete);
}

static void run(const char *name, void (*stream)(void)) {
  joiner_Settings settings = {.wait_ms = 60000, .remember_ms = REMEMBER_MS, .spread_ms = SPREAD_MS};
  joiner_JoinerOrBadSetup made = joiner_Joiner_new(&settings, (joiner_TableSlice){gsm_tables, GSM_TABLE_COUNT});
  expect(made.kind == joiner_JoinerOrBadSetup_ok, "the setup is accepted");
  joiner = made.ok;
  pushes = 0;

  clock_t start = clock();
  stream();
  expect(joiner_Joiner_waiting(&joiner) == 0, "nothing is left waiting");
  joiner_drop_Joiner(&joiner);

  double seconds = (double)(clock() - start) / CLOCKS_PER_SEC;
  printf("%s: %ld pushes in %.2f s\n", name, pushes, seconds);
  expect(seconds < LIMIT_SECONDS, "it's fast enough");
}

int main(void) {
  run("a backlog after an outage", after_an_outage);
  run("a backlog that's never completed", never_completed);
  run("messages amid lapsed parts", amid_lapsed_parts);
  run("messages in one crowd", in_one_crowd);
}
