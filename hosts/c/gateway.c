// A stand-in for the gateway, which reads parts from standard input and prints what comes of them.
// Each line is a comment that begins with #, or else a part:
//
//     ARRIVAL_MS SENDER CODING_SCHEME_HEX HAS_HEADER USER_DATA_HEX [SENT_MS]
#define _POSIX_C_SOURCE 200809L
#include <errno.h>
#include <inttypes.h>
#include <stdio.h>
#include <stdlib.h>
#include <string.h>
#include "gsm_tables.h"
#include "joiner.h"

static const joiner_Settings settings = {.wait_ms = 60 * 1000, .remember_ms = 10 * 60 * 1000, .spread_ms = 10 * 1000};

static const char *const refusals[] = {
  [joiner_Refusal_wrong_length] = "its length is wrong",
  [joiner_Refusal_not_text] = "it isn't text",
  [joiner_Refusal_bad_header] = "its header is damaged",
  [joiner_Refusal_bad_number] = "its number is impossible",
  [joiner_Refusal_no_sender] = "it has no sender",
  [joiner_Refusal_unknown_language] = "its language has no table",
};

// A message can hold line breaks and other controls, which mustn't forge a line of the output.
static void print_quoted(joiner_Text text) {
  putchar('"');
  for (size_t i = 0; i < text.size; i++) {
    unsigned char c = (unsigned char)text.data[i];
    if (c == '"' || c == '\\') printf("\\%c", c);
    else if (c < ' ' || c == 0x7f) printf("\\u%04x", c);
    else putchar(c);
  }
  putchar('"');
}

static void print_incomplete(const joiner_Incomplete *incomplete) {
  switch (incomplete->cause.kind) {
    case joiner_Cause_expired: printf("expired"); break;
    case joiner_Cause_conflict: printf("conflict at part %d", incomplete->cause.conflict); break;
    case joiner_Cause_flushed: printf("flushed"); break;
  }

  printf(", missing");
  for (size_t i = 0; i < incomplete->gaps.size; i++) printf(" %d", incomplete->gaps.data[i]);
  for (size_t i = 0; i < incomplete->fragments.size; i++) {
    const joiner_Fragment *fragment = &incomplete->fragments.data[i];
    printf(", %d-%d ", fragment->first, fragment->last);
    print_quoted(fragment->text);
  }
  if (incomplete->guess.is_some) {
    printf(", may be ");
    print_quoted(incomplete->guess.value);
  }
}

// Prints the messages and frees them.
static void deliver(joiner_MessageList messages) {
  for (size_t i = 0; i < messages.size; i++) {
    const joiner_Message *message = &messages.data[i];
    printf("%.*s", (int)message->sender.size, (const char *)message->sender.data);
    if (message->reference.is_some) printf(" #%d", message->reference.value);
    printf(": ");

    switch (message->content.kind) {
      case joiner_Content_whole:
        printf("whole ");
        print_quoted(message->content.whole);
        break;
      case joiner_Content_doubtful:
        printf("doubtful ");
        print_quoted(message->content.doubtful);
        break;
      case joiner_Content_incomplete:
        print_incomplete(&message->content.incomplete);
        break;
    }
    if (message->sent_at_ms.is_some) printf(", sent at %" PRId64, message->sent_at_ms.value);
    putchar('\n');
  }
  joiner_drop_MessageList(&messages);
}

// Replaces a word's hex digits with the bytes that they stand for.
static bool read_hex(char *word, joiner_Bytes *bytes) {
  size_t digits = strlen(word);
  if (digits % 2 != 0 || strspn(word, "0123456789abcdefABCDEF") != digits) return false;
  for (size_t i = 0; i < digits / 2; i++) {
    word[i] = (char)strtol((char[]){word[2 * i], word[2 * i + 1], 0}, NULL, 16);
  }
  *bytes = (joiner_Bytes){(const uint8_t *)word, digits / 2};
  return true;
}

static bool read_time(const char *word, int64_t *ms) {
  char *end;
  errno = 0;
  *ms = strtoll(word, &end, 10);
  return !*end && !errno;
}

// The part points into the line.
static bool read_part(char *line, joiner_Part *part) {
  char *words[7];
  for (int i = 0; i < 7; i++) words[i] = strtok(i == 0 ? line : NULL, " \t\r\n");
  if (!words[4] || words[6]) return false;

  if (!read_time(words[0], &part->arrived_at_ms)) return false;
  part->sent_at_ms.is_some = words[5] != NULL;
  if (words[5] && !read_time(words[5], &part->sent_at_ms.value)) return false;

  joiner_Bytes scheme;
  if (!read_hex(words[2], &scheme) || scheme.size != 1) return false;
  if (strcmp(words[3], "0") != 0 && strcmp(words[3], "1") != 0) return false;
  part->sender = (joiner_Bytes){(const uint8_t *)words[1], strlen(words[1])};
  part->coding_scheme = scheme.data[0];
  part->has_header = words[3][0] == '1';
  return read_hex(words[4], &part->user_data);
}

int main(void) {
  joiner_JoinerOrBadSetup made = joiner_Joiner_new(&settings, (joiner_TableSlice){gsm_tables, GSM_TABLE_COUNT});
  if (made.kind == joiner_JoinerOrBadSetup_failed) {
    fprintf(stderr, "the settings or the tables were refused\n");
    return 1;
  }

  joiner_Joiner *joiner = &made.ok;
  char *line = NULL;
  size_t capacity = 0;
  int status = 0;
  for (int64_t number = 1; getline(&line, &capacity, stdin) >= 0; number++) {
    if (line[0] == '#' || line[strspn(line, " \t\r\n")] == 0) continue;

    joiner_Part part = {0};
    if (!read_part(line, &part)) {
      fprintf(stderr, "line %" PRId64 " isn't a part\n", number);
      status = 1;
      continue;
    }

    // A push expires what's due by itself. A real gateway also makes this call every second or
    // so, since its link may go quiet.
    deliver(joiner_Joiner_expire(joiner, part.arrived_at_ms));

    joiner_ReceiptOrRefusal pushed = joiner_Joiner_push(joiner, &part);
    if (pushed.kind == joiner_ReceiptOrRefusal_failed) {
      printf("line %" PRId64 ": refused, as %s\n", number, refusals[pushed.failed]);
      continue;
    }
    if (pushed.ok.is_retransmission) printf("line %" PRId64 ": dropped as a retransmission\n", number);
    deliver(pushed.ok.messages);
  }

  deliver(joiner_Joiner_flush(joiner));
  joiner_drop_Joiner(joiner);
  free(line);
  return ferror(stdin) || fflush(stdout) != 0 || ferror(stdout) ? 1 : status;
}
