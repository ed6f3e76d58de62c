// A small caller. It reads a day of sets from standard input, and prints each repetition as it ends,
// each set's summary, and then the day's. The lines are:
//
//   TIME_US LENGTH_MM   A reading. If no set is under way, it begins one.
//   set [GRAMS]         Ends any set that's under way, and gives the load of the next.
//   load NUMBER GRAMS   Gives or corrects the load of a set that has begun.
//
// With the word "carry" after the exercise, a set that's given no load has that of the one before.
#include "barbell.h"
#include <inttypes.h>
#include <stdio.h>
#include <string.h>

static const char *const exercise_names[] = {
    [barbell_Exercise_squat] = "squat",
    [barbell_Exercise_bench_press] = "bench",
    [barbell_Exercise_overhead_press] = "press",
    [barbell_Exercise_deadlift] = "deadlift",
};

static const char *const outcome_names[] = {
    [barbell_Outcome_full] = "full",
    [barbell_Outcome_partial] = "partial",
    [barbell_Outcome_failed] = "failed",
};

static bool find_exercise(const char *name, barbell_Exercise *exercise) {
  for (*exercise = 0; *exercise < sizeof exercise_names / sizeof *exercise_names; ++*exercise) {
    if (strcmp(name, exercise_names[*exercise]) == 0) return true;
  }
  return false;
}

static void show_refusal(barbell_Refusal refusal) {
  barbell_Str message = barbell_Refusal_message(refusal);
  fprintf(stderr, "refused: %.*s\n", (int)message.size, message.data);
}

static void show_repetition(const barbell_Repetition *rep) {
  printf("%2" PRId64 "  %-7s  %3" PRId64 " mm  %.2f m/s", rep->number, outcome_names[rep->outcome],
         rep->range_mm, rep->mean_speed_mm_s / 1000.0);
  if (rep->speed_loss_percent.is_some && rep->speed_loss_percent.value > 0) {
    printf("  %" PRId64 "%% slower", rep->speed_loss_percent.value);
  }
  if (rep->is_tired) printf("  tired");
  if (rep->stall_us > 0) printf("  stalled for %.1f s", rep->stall_us / 1e6);
  if (rep->is_bounced) printf("  bounced");
  if (rep->has_gap) printf("  readings missing");
  putchar('\n');
  fflush(stdout);
}

static void show_answer(barbell_RepetitionOrNoneOrRefusal answer) {
  if (answer.kind == barbell_RepetitionOrNoneOrRefusal_failed) {
    show_refusal(answer.failed);
  } else if (answer.ok.is_some) {
    show_repetition(&answer.ok.value);
  }
}

static void show_counts(int64_t full, int64_t partial, int64_t failed) {
  printf("%" PRId64 " full, %" PRId64 " partial, %" PRId64 " failed", full, partial, failed);
}

static void show_summary(barbell_Summary summary) {
  show_counts(summary.full, summary.partial, summary.failed);
  putchar('\n');
  if (!summary.slowdown.is_some) return;

  barbell_Slowdown slowdown = summary.slowdown.value;
  printf("best: number %" PRId64 ", at %.2f m/s\n", slowdown.best_number,
         slowdown.best_speed_mm_s / 1000.0);
  if (slowdown.later_count > 0) {
    printf("later: %" PRId64 "%% slower on average, and the last %" PRId64 "%%\n",
           slowdown.mean_loss_percent, slowdown.last_loss_percent);
  }
  if (slowdown.tired_from.is_some) printf("tired from number %" PRId64 "\n", slowdown.tired_from.value);
}

// Prints grams as kilograms, with only the places that they need.
static void show_kg(int64_t grams) { printf("%.15g kg", grams / 1000.0); }

static void show_set_name(int64_t number, const barbell_SetReport *set) {
  printf("set %" PRId64 ", ", number);
  if (set->load_g.is_some) {
    show_kg(set->load_g.value);
    if (set->is_load_carried) printf(" (carried)");
  } else {
    printf("no load");
  }
}

static void show_slowing(const barbell_SetReport *set) {
  printf("%" PRId64 "%% slower than earlier at this load%s", set->speed_loss_percent.value,
         set->is_tired ? ", tired" : "");
}

static void show_set_line(int64_t number, const barbell_SetReport *set) {
  show_set_name(number, set);
  printf(": ");
  show_counts(set->summary.full, set->summary.partial, set->summary.failed);
  if (set->summary.slowdown.is_some) {
    printf(", best %.2f m/s", set->summary.slowdown.value.best_speed_mm_s / 1000.0);
  }
  if (set->speed_loss_percent.is_some) {
    printf(", ");
    show_slowing(set);
  }
  putchar('\n');
}

static void show_weight(const char *label, barbell_IntOrNone grams) {
  printf("%s: ", label);
  if (grams.is_some) {
    show_kg(grams.value);
  } else {
    printf("none");
  }
  putchar('\n');
}

// Lists the sets again, since a load may have been corrected after its set was printed.
static void show_day(const barbell_Tracker *tracker) {
  barbell_DaySummary day = barbell_Tracker_day_summary(tracker);
  printf("\nthe day: %" PRId64 " set%s, ", day.sets, day.sets == 1 ? "" : "s");
  show_counts(day.full, day.partial, day.failed);
  putchar('\n');
  for (int64_t number = 1; number <= day.sets; number++) {
    barbell_SetReport set = barbell_Tracker_read_set(tracker, number).ok;
    show_set_line(number, &set);
  }

  show_weight("volume", day.volume_g);
  printf("sets with an attempt but no load: %" PRId64 "\n", day.sets_without_load);
  show_weight("heaviest", day.heaviest_g);
  show_weight("estimated maximum", day.estimate_g);
}

typedef struct {
  barbell_Tracker *tracker;
  int64_t sets;  // How many have begun.
  bool is_under_way;
  bool is_announced;              // A "set" line is waiting for the reading that begins its set.
  barbell_IntOrNone next_load_g;  // The load on that line.
  bool has_load;                  // Some set has one.
} Session;

// One set with no load has no heading, and no summary of the day.
static bool is_day(const Session *session) { return session->sets > 1 || session->has_load; }

static void give_load(Session *session, int64_t number, int64_t load_g) {
  barbell_NothingOrRefusal given = barbell_Tracker_give_load(session->tracker, number, load_g);
  if (given.kind == barbell_NothingOrRefusal_failed) {
    show_refusal(given.failed);
  } else {
    session->has_load = true;
  }
}

static void begin_set(Session *session, const barbell_Reading *at_rest) {
  barbell_NothingOrRefusal begun = barbell_Tracker_begin_set(session->tracker, at_rest);
  if (begun.kind == barbell_NothingOrRefusal_failed) {
    show_refusal(begun.failed);
    return;
  }

  session->sets++;
  session->is_under_way = true;
  session->is_announced = false;
  if (session->next_load_g.is_some) give_load(session, session->sets, session->next_load_g.value);
  if (!is_day(session)) return;

  barbell_SetReport set = barbell_Tracker_read_set(session->tracker, session->sets).ok;
  if (session->sets > 1) putchar('\n');
  show_set_name(session->sets, &set);
  putchar('\n');
  fflush(stdout);
}

static void end_any_set(Session *session) {
  if (session->is_announced) fprintf(stderr, "skipped a set that has no good reading\n");
  if (!session->is_under_way) return;

  session->is_under_way = false;
  show_answer(barbell_Tracker_end_set(session->tracker));
  barbell_SetReport set = barbell_Tracker_read_set(session->tracker, session->sets).ok;
  show_summary(set.summary);
  if (set.speed_loss_percent.is_some) {
    show_slowing(&set);
    putchar('\n');
  }
  fflush(stdout);
}

static void announce_set(Session *session, barbell_IntOrNone load_g) {
  end_any_set(session);
  session->is_announced = true;
  session->next_load_g = load_g;
}

static void take_line(Session *session, const char *line) {
  barbell_Reading reading;
  int64_t number, load_g;
  char word[5], extra;
  if (sscanf(line, "%" SCNd64 " %" SCNd64 " %c", &reading.time_us, &reading.length_mm, &extra) == 2) {
    if (session->is_under_way) {
      show_answer(barbell_Tracker_push(session->tracker, &reading));
    } else {
      begin_set(session, &reading);
    }
  } else if (sscanf(line, " load %" SCNd64 " %" SCNd64 " %c", &number, &load_g, &extra) == 2) {
    give_load(session, number, load_g);
  } else if (sscanf(line, "%4s", word) == 1 && strcmp(word, "set") == 0) {
    // The set begins even if its load can't be read, or its lifts would go to the one before.
    bool has_load = sscanf(line, " set %" SCNd64 " %c", &load_g, &extra) == 1;
    announce_set(session, (barbell_IntOrNone){.is_some = has_load, .value = has_load ? load_g : 0});
    if (!has_load && sscanf(line, " set %c", &extra) == 1) {
      fprintf(stderr, "skipped a load that isn't a whole number of grams\n");
    }
  } else {
    fprintf(stderr, "skipped a line that isn't a time and a length\n");
  }
}

int main(int argc, char **argv) {
  barbell_Setup setup = {.mount = barbell_Mount_below, .loss_limit_percent = 20};
  setup.carries_loads = argc == 3 && strcmp(argv[2], "carry") == 0;
  if ((argc != 2 && !setup.carries_loads) || !find_exercise(argv[1], &setup.exercise)) {
    fprintf(stderr, "usage: trainer squat|bench|press|deadlift [carry] < readings\n");
    return 2;
  }

  barbell_TrackerOrRefusal made = barbell_Tracker_new(&setup);
  if (made.kind == barbell_TrackerOrRefusal_failed) {
    show_refusal(made.failed);
    return 1;
  }

  Session session = {.tracker = &made.ok};
  char line[100];
  while (fgets(line, sizeof line, stdin)) take_line(&session, line);
  end_any_set(&session);

  if (session.sets == 0) show_summary(barbell_Tracker_summary(session.tracker));
  if (is_day(&session)) show_day(session.tracker);
  barbell_drop_Tracker(session.tracker);
}
