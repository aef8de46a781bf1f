// How wide words can be. The viewer chooses the font, so each letter is taken from the wider of
// two: Liberation Sans, which has Arial's widths, and DejaVu Sans, the usual stand-in on Linux.

// Letters with their normal and bold widths, in hundredths of the font's size. Chromium measured
// them, and they're rounded up.
const widths: List<(Text, Int, Int)> = [
  ("ijl", 28, 35),
  ("I", 30, 38),
  (" ", 32, 35),
  (",.", 32, 38),
  (":", 34, 40),
  ("f", 36, 44),
  ("()", 40, 46),
  ("t", 40, 48),
  ("r", 42, 50),
  ("J", 50, 56),
  ("z", 53, 59),
  ("s", 53, 60),
  ("c", 55, 60),
  ("?", 56, 62),
  ("L", 56, 64),
  ("k", 58, 67),
  ("x", 60, 65),
  ("vy", 60, 66),
  ("ae", 62, 68),
  ("FTo", 62, 69),
  ("0123456789", 64, 70),
  ("bdghnpqu", 64, 72),
  ("E", 67, 69),
  ("SY", 67, 73),
  ("P", 67, 74),
  ("K", 67, 78),
  ("Z", 69, 73),
  ("B", 69, 77),
  ("AVX", 69, 78),
  ("C", 73, 74),
  ("R", 73, 78),
  ("U", 74, 82),
  ("N", 75, 84),
  ("H", 76, 84),
  ("G", 78, 83),
  ("D", 78, 84),
  ("OQ", 79, 86),
  ("w", 82, 93),
  ("+=×−", 84, 84),
  ("M", 87, 100),
  ("m", 98, 105),
  ("W", 99, 111),
]

pub fn width(words: Str, size: Int, is_bold: Bool) -> Int {
  hundredths = words.char_list().sum(letter => {
    (_, normal, bold) = widths.first_where(row => row.0.contains("{letter}"))
      else panic("{letter} hasn't been measured")
    if is_bold { bold } else { normal }
  })

  hundredths * size / 100
}

// Chromium draws the key's longest heading 26.1 times as wide as its size in DejaVu Sans Bold.
expect width("Where simple subtraction counts a cube twice", 10, is_bold: true) >= 261
