// Linked with the planner, this stops its clock at NOW, which is in seconds since 1970.
#include <stdlib.h>
#include <time.h>

time_t time(time_t *result) {
  time_t now = atoll(getenv("NOW"));
  if (result) *result = now;
  return now;
}
