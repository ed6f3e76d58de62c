// A small caller. It reads one set from standard input, as lines of "TIME_US LENGTH_MM", and prints
// each repetition as it ends, and then the summary.
#include "barbell.h"
#include <inttypes.h>
#include <stdio.h>
#include <string.h>

static const char *const exercise_names[] = {
    [barbell_Exercise_squat] = "squat",
    [barbell_Exercise_bench_press] = "bench",
    [barbell_Exercise_overhead_press] = "press",
    [barbell_Exercise_deadlift] = "deadlift",
};

static const char *const outcome_names[] = {
    [barbell_Outcome_full] = "full",
    [barbell_Outcome_partial] = "partial",
    [barbell_Outcome_failed] = "failed",
};

static bool find_exercise(const char *name, barbell_Exercise *exercise) {
  for (*exercise = 0; *exercise < sizeof exercise_names / sizeof *exercise_names; ++*exercise) {
    if (strcmp(name, exercise_names[*exercise]) == 0) return true;
  }
  return false;
}

// Returns false at the end of the input.
static bool read_device(barbell_Reading *reading) {
  char line[100], extra;
  while (fgets(line, sizeof line, stdin)) {
    int fields = sscanf(line, "%" SCNd64 " %" SCNd64 " %c", &reading->time_us, &reading->length_mm, &extra);
    if (fields == 2) return true;
    fprintf(stderr, "skipped a line that isn't a time and a length\n");
  }
  return false;
}

static void show_refusal(barbell_Refusal refusal) {
  barbell_Str message = barbell_Refusal_message(refusal);
  fprintf(stderr, "refused: %.*s\n", (int)message.size, message.data);
}

static void show_repetition(const barbell_Repetition *rep) {
  printf("%2" PRId64 "  %-7s  %3" PRId64 " mm  %.2f m/s", rep->number, outcome_names[rep->outcome],
         rep->range_mm, rep->mean_speed_mm_s / 1000.0);
  if (rep->speed_loss_percent.is_some && rep->speed_loss_percent.value > 0) {
    printf("  %" PRId64 "%% slower", rep->speed_loss_percent.value);
  }
  if (rep->is_tired) printf("  tired");
  if (rep->stall_us > 0) printf("  stalled for %.1f s", rep->stall_us / 1e6);
  if (rep->is_bounced) printf("  bounced");
  if (rep->has_gap) printf("  readings missing");
  putchar('\n');
  fflush(stdout);
}

static void show_answer(barbell_RepetitionOrNoneOrRefusal answer) {
  if (answer.kind == barbell_RepetitionOrNoneOrRefusal_failed) {
    show_refusal(answer.failed);
  } else if (answer.ok.is_some) {
    show_repetition(&answer.ok.value);
  }
}

static void show_summary(barbell_Summary summary) {
  printf("%" PRId64 " full, %" PRId64 " partial, %" PRId64 " failed\n", summary.full,
         summary.partial, summary.failed);
  if (!summary.slowdown.is_some) return;

  barbell_Slowdown slowdown = summary.slowdown.value;
  printf("best: number %" PRId64 ", at %.2f m/s\n", slowdown.best_number,
         slowdown.best_speed_mm_s / 1000.0);
  if (slowdown.later_count > 0) {
    printf("later: %" PRId64 "%% slower on average, and the last %" PRId64 "%%\n",
           slowdown.mean_loss_percent, slowdown.last_loss_percent);
  }
  if (slowdown.tired_from.is_some) printf("tired from number %" PRId64 "\n", slowdown.tired_from.value);
}

// Returns false if the input ends with no good reading.
static bool begin_set(barbell_Tracker *tracker) {
  barbell_Reading reading;
  while (read_device(&reading)) {
    barbell_NothingOrRefusal begun = barbell_Tracker_begin_set(tracker, &reading);
    if (begun.kind == barbell_NothingOrRefusal_ok) return true;
    show_refusal(begun.failed);
  }
  return false;
}

int main(int argc, char **argv) {
  barbell_Setup setup = {.mount = barbell_Mount_below, .loss_limit_percent = 20};
  if (argc != 2 || !find_exercise(argv[1], &setup.exercise)) {
    fprintf(stderr, "usage: trainer squat|bench|press|deadlift < readings\n");
    return 2;
  }

  barbell_TrackerOrRefusal made = barbell_Tracker_new(&setup);
  if (made.kind == barbell_TrackerOrRefusal_failed) {
    show_refusal(made.failed);
    return 1;
  }

  barbell_Tracker *tracker = &made.ok;
  if (begin_set(tracker)) {
    barbell_Reading reading;
    while (read_device(&reading)) show_answer(barbell_Tracker_push(tracker, &reading));
    show_answer(barbell_Tracker_end_set(tracker));
  }

  show_summary(barbell_Tracker_summary(tracker));
  barbell_drop_Tracker(tracker);
}
