import test_tabs { wait }
import ../helpers/doing { start_quick_sweep }
import ../helpers/opening { open_page }
import ../helpers/reading { coil_of }

// A quick sweep's coil tells the world's time: it's 40 for 180 steps, and then falls every three.
test "the world takes 60 steps a second, but no more than four in a frame" with test_tabs {
  set_time_limit(2m)
  (frame_rate, time) = each((120, 4s), (60, 4s), (15, 4s), (10, 6s), (5, 12s))
  tab = open_page(frame_rate: frame_rate)
  start_quick_sweep(tab)
  wait(time)
  expect 19 <= coil_of(tab) <= 21
}
