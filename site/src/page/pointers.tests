// A long, random session of all that pointers can do, beside a plain account of who has the tool.
import random { Rng }
import test_tabs { BrowserTab, wait }
import ../helpers/doing { canvas, pick }
import ../helpers/opening { open_page }
import ../helpers/reading { put_in }

type Pointer = mouse | finger(Int)
const pointers: List<Pointer> = [:mouse, :finger(1), :finger(2)]

type Act =
  | press(Pointer)
  | move(Pointer)
  | lift(Pointer)
  | lift_mouse_unheard
  | cancel_touch
  | open_menu
  | visit_another_tab

// `down` is what the test's browser is holding, and `holder` is the one that should have the tool.
type Account { down: List<Pointer> = [], holder: Pointer? = none, is_over_slab: Bool = false }

fn Account.possible_acts(self) -> List<Act> {
  var acts: List<Act> = [:open_menu, :visit_another_tab]
  for pointer in pointers {
    if @down.has(pointer) {
      acts += [:move(pointer), :move(pointer), :lift(pointer)]
      acts.push(if pointer == :mouse { :lift_mouse_unheard } else { :cancel_touch })
    } else {
      acts.push(:press(pointer))
      if pointer == :mouse { acts.push(:move(pointer)) }
    }
  }

  acts
}

fn Account.note(edit self, act: Act, is_over_slab: Bool) {
  match act {
    :press(pointer) => {
      @down.push(pointer)
      if @holder is none { @holder = pointer }
    }
    :move(_) => {}
    :lift(pointer) => @down.retain(other => other != pointer)
    :cancel_touch => @down.retain(other => other == :mouse)
    :lift_mouse_unheard | :open_menu => if @holder == Pointer.mouse { @holder = none }
    :visit_another_tab => @holder = none
  }

  if @holder is some(holder) and not @down.has(holder) { @holder = none }
  if act is :press(pointer) | :move(pointer) and @holder == pointer { @is_over_slab = is_over_slab }
}

fn carry_out(tab: BrowserTab, act: Act, x: F64, y: F64) {
  match act {
    :press(:mouse) => {
      tab.point_at(canvas, x, y)
      tab.pointer_down()
    }
    :move(:mouse) => tab.point_at(canvas, x, y)
    :lift(:mouse) => tab.pointer_up()
    :press(:finger(finger)) => tab.finger_down(canvas, x, y, finger: finger)
    :move(:finger(finger)) => tab.finger_move(canvas, x, y, finger: finger)
    :lift(:finger(finger)) => tab.finger_up(finger: finger)
    :lift_mouse_unheard => tab.fire_event(canvas, "pointermove")
    :cancel_touch => tab.cancel_touch()
    :open_menu => tab.fire_event(canvas, "contextmenu")
    :visit_another_tab => {
      tab.hide()
      tab.show()
    }
  }
}

// Somewhere on the slab, or else in a corner from which no tool can reach it.
fn place(is_over_slab: Bool, edit rng: Rng) -> (F64, F64) {
  corner = if is_over_slab { (150.0 + rng.float() * 600.0, 170.0) } else { (3.0, 3.0) }
  (corner.0 + rng.float() * 9.0, corner.1 + rng.float() * 9.0)
}

fn is_burning(tab: BrowserTab) -> Bool {
  wait(134ms)
  before = put_in(tab).flame
  wait(67ms)
  put_in(tab).flame != before
}

test "the flame burns just while the pointer that took it is held on the slab" with test_tabs {
  set_time_limit(10m)
  var rng = random.new(each(1, 2)), account = Account {}, times_burning = 0
  tab = open_page(frame_rate: 15)
  pick(tab, :flame)
  for _ in 0..100 {
    acts = account.possible_acts()
    (act, is_over_slab) = (acts[rng.below(acts.size)], rng.below(3) > 0)
    (x, y) = place(is_over_slab, edit rng)
    carry_out(tab, act, x, y)
    account.note(act, is_over_slab)
    should_burn = account.holder is not none and account.is_over_slab
    expect (act, is_burning(tab)) == (act, should_burn)
    if should_burn { times_burning += 1 }
  }

  expect 15 < times_burning < 85
}
