// How many cells a terminal gives each character.
import unicode

// Korean terminals are often set to show “ ” … ※ and their like two cells wide.
pub type MarkWidth = narrow | wide

pub fn cell_count(char: Char, mark_width: MarkWidth) -> Int {
  claim 0 <= result <= 2

  // The setting only ever turns one cell into two.
  claim result == unicode.char_width(char)
    or (mark_width is :wide and unicode.char_width(char) == 1 and result == 2)

  usual = unicode.char_width(char)
  if mark_width is :wide and usual == 1 and is_ambiguous(char) { 2 } else { usual }
}

expect cell_count(each('“', '…', '※', '①', 'é'), :wide) == 2
expect cell_count(each('“', '…', '※', '①', 'é'), :narrow) == 1
expect cell_count(each('a', '¢', '\u{10ffff}'), :wide) == 1
expect cell_count(each('\u{301}', '\u{fe0f}'), :wide) == 0

fn is_ambiguous(char: Char) -> Bool {
  code = Int(char)
  ambiguous_bounds.partition_point(bound => bound <= code) % 2 == 1
}

// Where each run of characters whose East Asian Width is Ambiguous starts, and then where the
// characters after it start. These are from Unicode 14.0.
const ambiguous_bounds: List<Int> = [
  0xa1, 0xa2, 0xa4, 0xa5, 0xa7, 0xa9, 0xaa, 0xab, 0xad, 0xaf, 0xb0, 0xb5, 0xb6, 0xbb, 0xbc, 0xc0,
  0xc6, 0xc7, 0xd0, 0xd1, 0xd7, 0xd9, 0xde, 0xe2, 0xe6, 0xe7, 0xe8, 0xeb, 0xec, 0xee, 0xf0, 0xf1,
  0xf2, 0xf4, 0xf7, 0xfb, 0xfc, 0xfd, 0xfe, 0xff, 0x101, 0x102, 0x111, 0x112, 0x113, 0x114, 0x11b,
  0x11c, 0x126, 0x128, 0x12b, 0x12c, 0x131, 0x134, 0x138, 0x139, 0x13f, 0x143, 0x144, 0x145, 0x148,
  0x14c, 0x14d, 0x14e, 0x152, 0x154, 0x166, 0x168, 0x16b, 0x16c, 0x1ce, 0x1cf, 0x1d0, 0x1d1, 0x1d2,
  0x1d3, 0x1d4, 0x1d5, 0x1d6, 0x1d7, 0x1d8, 0x1d9, 0x1da, 0x1db, 0x1dc, 0x1dd, 0x251, 0x252, 0x261,
  0x262, 0x2c4, 0x2c5, 0x2c7, 0x2c8, 0x2c9, 0x2cc, 0x2cd, 0x2ce, 0x2d0, 0x2d1, 0x2d8, 0x2dc, 0x2dd,
  0x2de, 0x2df, 0x2e0, 0x300, 0x370, 0x391, 0x3a2, 0x3a3, 0x3aa, 0x3b1, 0x3c2, 0x3c3, 0x3ca, 0x401,
  0x402, 0x410, 0x450, 0x451, 0x452, 0x2010, 0x2011, 0x2013, 0x2017, 0x2018, 0x201a, 0x201c, 0x201e,
  0x2020, 0x2023, 0x2024, 0x2028, 0x2030, 0x2031, 0x2032, 0x2034, 0x2035, 0x2036, 0x203b, 0x203c,
  0x203e, 0x203f, 0x2074, 0x2075, 0x207f, 0x2080, 0x2081, 0x2085, 0x20ac, 0x20ad, 0x2103, 0x2104,
  0x2105, 0x2106, 0x2109, 0x210a, 0x2113, 0x2114, 0x2116, 0x2117, 0x2121, 0x2123, 0x2126, 0x2127,
  0x212b, 0x212c, 0x2153, 0x2155, 0x215b, 0x215f, 0x2160, 0x216c, 0x2170, 0x217a, 0x2189, 0x218a,
  0x2190, 0x219a, 0x21b8, 0x21ba, 0x21d2, 0x21d3, 0x21d4, 0x21d5, 0x21e7, 0x21e8, 0x2200, 0x2201,
  0x2202, 0x2204, 0x2207, 0x2209, 0x220b, 0x220c, 0x220f, 0x2210, 0x2211, 0x2212, 0x2215, 0x2216,
  0x221a, 0x221b, 0x221d, 0x2221, 0x2223, 0x2224, 0x2225, 0x2226, 0x2227, 0x222d, 0x222e, 0x222f,
  0x2234, 0x2238, 0x223c, 0x223e, 0x2248, 0x2249, 0x224c, 0x224d, 0x2252, 0x2253, 0x2260, 0x2262,
  0x2264, 0x2268, 0x226a, 0x226c, 0x226e, 0x2270, 0x2282, 0x2284, 0x2286, 0x2288, 0x2295, 0x2296,
  0x2299, 0x229a, 0x22a5, 0x22a6, 0x22bf, 0x22c0, 0x2312, 0x2313, 0x2460, 0x24ea, 0x24eb, 0x254c,
  0x2550, 0x2574, 0x2580, 0x2590, 0x2592, 0x2596, 0x25a0, 0x25a2, 0x25a3, 0x25aa, 0x25b2, 0x25b4,
  0x25b6, 0x25b8, 0x25bc, 0x25be, 0x25c0, 0x25c2, 0x25c6, 0x25c9, 0x25cb, 0x25cc, 0x25ce, 0x25d2,
  0x25e2, 0x25e6, 0x25ef, 0x25f0, 0x2605, 0x2607, 0x2609, 0x260a, 0x260e, 0x2610, 0x261c, 0x261d,
  0x261e, 0x261f, 0x2640, 0x2641, 0x2642, 0x2643, 0x2660, 0x2662, 0x2663, 0x2666, 0x2667, 0x266b,
  0x266c, 0x266e, 0x266f, 0x2670, 0x269e, 0x26a0, 0x26bf, 0x26c0, 0x26c6, 0x26ce, 0x26cf, 0x26d4,
  0x26d5, 0x26e2, 0x26e3, 0x26e4, 0x26e8, 0x26ea, 0x26eb, 0x26f2, 0x26f4, 0x26f5, 0x26f6, 0x26fa,
  0x26fb, 0x26fd, 0x26fe, 0x2700, 0x273d, 0x273e, 0x2776, 0x2780, 0x2b56, 0x2b5a, 0x3248, 0x3250,
  0xe000, 0xf900, 0xfe00, 0xfe10, 0xfffd, 0xfffe, 0x1f100, 0x1f10b, 0x1f110, 0x1f12e, 0x1f130,
  0x1f16a, 0x1f170, 0x1f18e, 0x1f18f, 0x1f191, 0x1f19b, 0x1f1ad, 0xe0100, 0xe01f0, 0xf0000, 0xffffe,
  0x100000, 0x10fffe,
]
