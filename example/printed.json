{
  "title": "Reader",
  "layout": {
    "line_width": 100,
    "lines_per_page": 4,
    "space": {"tightest": 2, "normal": 5, "loosest": 10},
    "widths": {
      "a": 10, "b": 10, "c": 10, "d": 10, "e": 10, "f": 10, "g": 10, "h": 10, "i": 10,
      "j": 10, "k": 10, "l": 10, "m": 10, "n": 10, "o": 10, "p": 10, "q": 10, "r": 10,
      "s": 10, "t": 10, "u": 10, "v": 10, "w": 10, "x": 10, "y": 10, "z": 10
    }
  },
  "plating": {"pages_per_plate": 2, "imposition": "consecutive"},
  "pages": [
    {"number": 1, "max_lines": 2, "lines": [
      {"paragraph": 1, "text": "aaa bbb ccc"},
      {"paragraph": 1, "text": "ddd eee fff"}
    ]},
    {"number": 2, "max_lines": 0, "lines": []},
    {"number": 3, "lines": [
      {"paragraph": 1, "text": "ggg"},
      {"paragraph": 2, "text": "hhh iii", "kind": "exercise"}
    ]},
    {"number": 4, "lines": [
      {"paragraph": 3, "text": "jj kk", "space": 7},
      {"paragraph": 3, "text": "ll mm"},
      {"paragraph": 3, "text": "nn"},
      {"paragraph": 4, "text": "ooo ppp"}
    ]}
  ]
}
