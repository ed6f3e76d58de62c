// Tests the library through its C header.
#include "barbell.h"
#include <math.h>
#include <stdio.h>
#include <stdlib.h>

#define CHECK(condition) \
  ((condition) ? (void)0 : (fprintf(stderr, "line %d: %s\n", __LINE__, #condition), exit(1)))

// A tracker, and the simulated bar that feeds it.
typedef struct {
  barbell_Tracker tracker;
  barbell_Reading now;
  barbell_Repetition latest;
  int64_t reported[3];  // How many of each outcome.
} Gym;

static void open_gym(Gym *gym, barbell_Setup setup, int64_t length_mm) {
  *gym = (Gym){.now = {.time_us = 0, .length_mm = length_mm}};
  setup.loss_limit_percent = 20;
  barbell_TrackerOrRefusal made = barbell_Tracker_new(&setup);
  CHECK(made.kind == barbell_TrackerOrRefusal_ok);
  gym->tracker = made.ok;
  CHECK(barbell_Tracker_begin_set(&gym->tracker, &gym->now).kind == barbell_NothingOrRefusal_ok);
}

static void note(Gym *gym, barbell_RepetitionOrNone repetition) {
  if (!repetition.is_some) return;
  gym->latest = repetition.value;
  gym->reported[repetition.value.outcome]++;
}

// Moves the bar smoothly to a length of cord, with a reading every millisecond.
static void move(Gym *gym, int64_t length_mm, int duration_ms) {
  int64_t from = gym->now.length_mm;
  for (int ms = 1; ms <= duration_ms; ms++) {
    gym->now.time_us += 1000;
    gym->now.length_mm = from + llround((length_mm - from) * (1 - cos(M_PI * ms / duration_ms)) / 2);
    barbell_RepetitionOrNoneOrRefusal pushed = barbell_Tracker_push(&gym->tracker, &gym->now);
    CHECK(pushed.kind == barbell_RepetitionOrNoneOrRefusal_ok);
    note(gym, pushed.ok);
  }
}

static void hold(Gym *gym, int duration_ms) { move(gym, gym->now.length_mm, duration_ms); }

static barbell_Summary end_set(Gym *gym) {
  barbell_RepetitionOrNoneOrRefusal ended = barbell_Tracker_end_set(&gym->tracker);
  CHECK(ended.kind == barbell_RepetitionOrNoneOrRefusal_ok);
  note(gym, ended.ok);

  barbell_Summary summary = barbell_Tracker_summary(&gym->tracker);
  CHECK(summary.full == gym->reported[barbell_Outcome_full]);
  CHECK(summary.partial == gym->reported[barbell_Outcome_partial]);
  CHECK(summary.failed == gym->reported[barbell_Outcome_failed]);
  return summary;
}

static bool refuses(Gym *gym, int64_t time_us, int64_t length_mm, barbell_Refusal why) {
  barbell_Reading reading = {.time_us = time_us, .length_mm = length_mm};
  barbell_RepetitionOrNoneOrRefusal pushed = barbell_Tracker_push(&gym->tracker, &reading);
  return pushed.kind == barbell_RepetitionOrNoneOrRefusal_failed && pushed.failed == why;
}

static void test_phases(void) {
  Gym gym;
  open_gym(&gym, (barbell_Setup){.mount = barbell_Mount_above}, 2000);
  move(&gym, 1700, 500);
  CHECK(barbell_Tracker_phase(&gym.tracker) == barbell_Phase_lifting);
  hold(&gym, 500);
  CHECK(barbell_Tracker_phase(&gym.tracker) == barbell_Phase_paused);
  move(&gym, 2000, 500);
  CHECK(barbell_Tracker_phase(&gym.tracker) == barbell_Phase_lowering);
  barbell_drop_Tracker(&gym.tracker);
}

static void test_bad_readings(void) {
  Gym gym;
  open_gym(&gym, (barbell_Setup){0}, 1400);
  CHECK(refuses(&gym, INT64_MAX, 1400, barbell_Refusal_out_of_range));
  CHECK(refuses(&gym, 1000, INT64_MIN, barbell_Refusal_out_of_range));
  CHECK(refuses(&gym, 0, 1400, barbell_Refusal_out_of_order));
  CHECK(refuses(&gym, 1000, 0, barbell_Refusal_too_fast));
  CHECK(refuses(&gym, 60000001, 1400, barbell_Refusal_too_late));
  hold(&gym, 10);
  barbell_drop_Tracker(&gym.tracker);
}

// A program that has already been built, or has logged a refusal, relies on these values.
static void test_refusals(void) {
  CHECK(barbell_Refusal_bad_loss_limit == 0 && barbell_Refusal_bad_range == 1);
  CHECK(barbell_Refusal_out_of_range == 2 && barbell_Refusal_out_of_order == 3);
  CHECK(barbell_Refusal_too_fast == 4 && barbell_Refusal_no_set == 5);
  CHECK(barbell_Refusal_set_under_way == 6 && barbell_Refusal_too_late == 7);
  CHECK(barbell_Refusal_bad_set_number == 8 && barbell_Refusal_bad_load == 9);
}

static void test_deadlift(void) {
  Gym gym;
  open_gym(&gym, (barbell_Setup){.exercise = barbell_Exercise_deadlift}, 200);
  move(&gym, 750, 1000);
  move(&gym, 200, 1000);
  hold(&gym, 500);
  CHECK(gym.latest.number == 1 && gym.latest.outcome == barbell_Outcome_full);
  CHECK(gym.latest.range_mm == 550 && llabs(gym.latest.mean_speed_mm_s - 550) <= 10);
  CHECK(barbell_Tracker_range_mm(&gym.tracker).value == 550);
  CHECK(end_set(&gym).full == 1);
  barbell_drop_Tracker(&gym.tracker);
}

// Three hours of squats at 1,000 readings a second, as one set.
static void test_long_set(void) {
  Gym gym;
  open_gym(&gym, (barbell_Setup){.exercise = barbell_Exercise_squat}, 1400);
  move(&gym, 1480, 500);
  for (int rep = 0; rep < 3600; rep++) {
    hold(&gym, 1000);
    move(&gym, 980, 1000);
    move(&gym, 1480, rep < 3000 ? 1000 : 1500);
  }

  barbell_Summary summary = end_set(&gym);
  CHECK(summary.full == 3600 && summary.partial == 0 && summary.failed == 0);
  CHECK(summary.slowdown.is_some && summary.slowdown.value.tired_from.value == 3001);
  barbell_drop_Tracker(&gym.tracker);
}

// Two thousand sets of one deadlift, at the heaviest loads that can be given.
static void test_long_day(void) {
  Gym gym;
  open_gym(&gym, (barbell_Setup){.exercise = barbell_Exercise_deadlift}, 200);
  barbell_Tracker *tracker = &gym.tracker;
  for (int set = 0; set < 2000; set++) {
    if (set > 0) CHECK(barbell_Tracker_begin_set(tracker, &gym.now).kind == barbell_NothingOrRefusal_ok);
    CHECK(barbell_Tracker_give_load(tracker, set + 1, 1000000 - set % 4 * 100000).kind ==
          barbell_NothingOrRefusal_ok);
    move(&gym, 750, (set < 1996 ? 1600 : 2400) - set % 4 * 300);
    move(&gym, 200, 1000);
    CHECK(barbell_Tracker_end_set(tracker).kind == barbell_RepetitionOrNoneOrRefusal_ok);
  }

  for (int number = 1; number <= 2000; number++) {
    barbell_SetReportOrRefusal read = barbell_Tracker_read_set(tracker, number);
    CHECK(read.kind == barbell_SetReportOrRefusal_ok && read.ok.summary.full == 1);
    CHECK(read.ok.speed_loss_percent.is_some == (number > 4) && read.ok.is_tired == (number > 1996));
  }

  CHECK(barbell_Tracker_read_set(tracker, INT64_MAX).failed == barbell_Refusal_bad_set_number);
  CHECK(barbell_Tracker_give_load(tracker, 1, INT64_MIN).failed == barbell_Refusal_bad_load);
  barbell_DaySummary day = barbell_Tracker_day_summary(tracker);
  CHECK(day.sets == 2000 && day.full == 2000 && day.volume_g.value == 1700000000);
  CHECK(day.heaviest_g.value == 1000000 && day.estimate_g.is_some && day.estimate_g.value > 1000000);
  barbell_drop_Tracker(tracker);
}

// Fifty thousand sets that carry the first one's load, which is then corrected.
static void test_long_carry(void) {
  Gym gym;
  open_gym(&gym, (barbell_Setup){.carries_loads = true}, 1400);
  barbell_Tracker *tracker = &gym.tracker;
  CHECK(barbell_Tracker_give_load(tracker, 1, 1000).kind == barbell_NothingOrRefusal_ok);
  for (int number = 2; number <= 50000; number++) {
    end_set(&gym);
    CHECK(barbell_Tracker_begin_set(tracker, &gym.now).kind == barbell_NothingOrRefusal_ok);
  }

  CHECK(barbell_Tracker_read_set(tracker, 50000).ok.load_g.value == 1000);
  CHECK(barbell_Tracker_give_load(tracker, 1, 1000000).kind == barbell_NothingOrRefusal_ok);
  barbell_SetReport last = barbell_Tracker_read_set(tracker, 50000).ok;
  CHECK(last.load_g.value == 1000000 && last.is_load_carried);
  barbell_drop_Tracker(tracker);
}

int main(void) {
  test_phases();
  test_bad_readings();
  test_refusals();
  test_deadlift();
  test_long_set();
  test_long_day();
  test_long_carry();
}
