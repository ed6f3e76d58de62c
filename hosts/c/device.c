// Stands in for the measuring device. It prints the readings of a hard set of squats, 100 a second.
#include <math.h>
#include <stdio.h>

enum { RACK = 1400, TOP = 1480, BOTTOM = 950 };

static const struct { int length_mm, duration_ms; } moves[] = {
    {RACK, 500}, {1500, 500}, {1455, 500}, {TOP, 500}, {TOP, 1000},       // Unracks and walks out.
    {BOTTOM, 1200}, {TOP, 850}, {TOP, 900},                               // Three good squats.
    {BOTTOM, 1200}, {TOP, 800}, {TOP, 900},
    {BOTTOM, 1200}, {TOP, 920}, {TOP, 1200},
    {1100, 1000}, {TOP, 750}, {TOP, 1500},                                // A shallow one.
    {BOTTOM, 1300}, {TOP, 1150}, {TOP, 2000},                             // A slow one.
    {BOTTOM, 1300}, {1180, 700}, {1170, 800}, {TOP, 900}, {TOP, 2500},    // One that stalls.
    {BOTTOM, 1300}, {1150, 900}, {1140, 900}, {930, 700}, {930, 2000},    // One that fails.
    {TOP, 1500}, {RACK, 700}, {RACK, 1000},                               // Spotters rack the bar.
};

int main(void) {
  long time_ms = 0;
  int from = RACK;
  for (size_t i = 0; i < sizeof moves / sizeof *moves; i++) {
    for (int ms = 0; ms < moves[i].duration_ms; ms += 10, time_ms += 10) {
      double progress = (1 - cos(M_PI * ms / moves[i].duration_ms)) / 2;
      printf("%ld %ld\n", time_ms * 1000, from + lround((moves[i].length_mm - from) * progress));
    }
    from = moves[i].length_mm;
  }
}
