import ./grain { Extent }

const levels = Levels(Pixel { red: 20, green: 60, blue: 255 }, 150)

// Pixel x has a blue level of x, so a whiteness of w discolors the first w columns.
const ramp = List.filled_by(256, x => Pixel { red: 255, green: 0, blue: u8(x) })

fn Recounts.add_ramp(edit self, blob: Size, start: u16, end: u16, seen_at: Micros) {
  @add_run(blob, Run { start, end, discolored: 0 }, ramp, levels, seen_at)
}

test "every whiteness can be kept at once, through a merge and a move" {
  var recounts = Recounts(3)
  recounts.keep_only([true; whitenesses])
  recounts.add_ramp(1, 0, 100, 50)
  recounts.add_ramp(2, 100, 256, 70)
  recounts.merge(from: 2, into: 1)
  recounts.move(from: 1, to: 0)
  recounts.clear(1)
  expect recounts.get(0, 0) == no_discoloration
  for whiteness in 1..whitenesses {
    last_seen = if whiteness > 100 { 70 } else { 50 }
    extent = Extent { first_column: 0, last_column: u16(whiteness - 1), first_seen: 50, last_seen }
    expect recounts.get(u8(whiteness), 0) == Discoloration { pixels: whiteness, extent }
    expect recounts.get(u8(whiteness), 1) == no_discoloration
  }
}

test "only the whitenesses that are needed are counted" {
  var recounts = Recounts(1), is_needed = [false; whitenesses]
  is_needed[7] = true
  recounts.keep_only(is_needed)
  recounts.add_ramp(0, 0, 256, 0)
  expect recounts.keeps(7) and recounts.get(7, 0).pixels == 7
  expect not recounts.keeps(8) and recounts.get(8, 0) == no_discoloration
  recounts.keep_only([false; whitenesses])
  expect recounts.is_idle()
}
