import ./band { bands_of }

// The sieve and the screen both allow just this much for rounding.
test "a moved position is within a half of where the scale and the shift put it" (
  overlay: Overlay,
  position: Feature,
) {
  tap = Trace { positions: [position; 32], headings: [0; 32] }
  sums = overlay.moved(bands_of([tap]))[0].sums(0)
  (shift_x, shift_y) = overlay.shift()
  for (sum, shift) in [(sums.x, shift_x), (sums.y, shift_y)] {
    exact = (Int(position) * overlay.scale + shift).clamp(-1023 * 4096, 1023 * 4096)
    expect (Int(sum) / 16 * 4096 - exact).abs() <= 2048
  }
}
