test "no texture is another one shifted" {
  (a, b) = (each(Texture.all), each(Texture.all))
  (across, down) = (each(0..4), each(0..4))
  is_same = [0, 1, 2, 3].all(y => a.pattern(y) == b.pattern(y + down).rotate_left(across))
  if a != b { expect not is_same }
}
