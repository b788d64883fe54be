// The path that the slab has taken across the plot.
import ./readings { Response }

const most_points = 720

pub type History { pub readonly points: List<Response> }
  claim @points.size <= most_points

pub fn History.new() -> History { History { points: [] } }

// Walls tremble even at rest. That isn't recorded, or waiting would wipe out a finished loop.
pub fn History.record(edit self, point: Response) {
  if @points.last() is some(last) and is_close(last, point) { return }
  if @points.size == most_points { _ = @points.remove(0) }
  @points.push(point)
}

fn is_close(a: Response, b: Response) -> Bool {
  (a.field - b.field).abs() < 0.3 and (a.magnetization - b.magnetization).abs() < 0.025
}

test "trembling isn't recorded, and the oldest points make way" {
  var history = History()
  for k in 0..800 {
    history.record(Response { field: F64(k), magnetization: 0.5 })
    history.record(Response { field: F64(k), magnetization: 0.51 })
  }

  expect history.points
    == List.filled_by(720, k => Response { field: F64(k + 80), magnetization: 0.5 })
}
