// README.md's advice on cells that are piled at a detector's highest reading.

import ../src/controls { BleedRequest, Control }
import ../src/groups { Group }
import ./control_helpers { control, estimate, request_for }
import ./helpers { polygon, range, sort }

const readme: [u8] = embed "../README.md"

// An 18-bit detector stops here, though its files give the range as 262,144.
const highest: F32 = 262_143

fn top_in_readme() -> F32 {
  rest = readme.cut_bytes("request.top = ").1 else panic("the example sets a top")
  rest.cut(';').0.to_f32() else panic("the top is a number")
}

// X's tube has one unstained cell, and then these.
fn request_as_in_readme(x_stained: [F32]) -> BleedRequest {
  x = Control { dye: "X", tube: [0, 0] + x_stained, stained: "X+", unstained: "X-" }
  BleedRequest { ..request_for([x, control("Y", [800, 8000])]), top: top_in_readme() }
}

test "the example's top leaves out the cells at a detector's highest reading" {
  found = estimate(request_as_in_readme([100_000, 25_000, highest, 100_000, highest, 100_000]))
  expect found.table.shares == [1, 0.25, 0.1, 1]
  expect found.controls[0].stained == Group { used: 1, left_out: 2, medians: [100_000, 25_000] }
}

type Reading = Int where 500 <= it < 262_143

test "the example's top leaves out just the cells that a detector clips, in either channel" (
  cells: List<(Reading, Reading)>,
  clipped: List<(Reading, Bool)>,
) {
  on_scale: List<F32> = [highest - 1, 0] + cells.flat_map(((x, y)) => [F32(x), F32(y) / 1000])
  off_scale: List<F32> = clipped.flat_map(((other, is_x)) => {
    if is_x { [highest, F32(other)] } else { [F32(other), highest] }
  })

  found = estimate(request_as_in_readme(on_scale + off_scale))
  stained = found.controls[0].stained
  expect stained.used == cells.size + 1 and stained.left_out == clipped.size
  expect found.table == estimate(request_as_in_readme(on_scale)).table
}

test "a gate has the cells at the highest reading only if it's drawn past them" {
  end = each(highest, highest + 1)
  box = polygon("box", "all", [(1000, 0), (end, 0), (end, end), (1000, end)])
  tree = sort([range("bright", "all", "x", 10_000, end), box], [highest, 5000, 5000, highest])
  expect [tree[1].count, tree[2].count] == if end > highest { [1, 2] } else { [0, 0] }
}
