{
  "title": "Poems",
  "layout": {
    "line_width": 100,
    "lines_per_page": 6,
    "space": {"tightest": 2, "normal": 5, "loosest": 10},
    "widths": {
      "a": 10, "b": 10, "c": 10, "d": 10, "e": 10, "f": 10, "g": 10, "h": 10, "i": 10,
      "j": 10, "k": 10, "l": 10, "m": 10, "n": 10, "o": 10, "p": 10, "q": 10, "r": 10,
      "s": 10, "t": 10, "u": 10, "v": 10, "w": 10, "x": 10, "y": 10, "z": 10
    }
  },
  "plating": {"pages_per_plate": 1, "imposition": "consecutive"},
  "pages": [
    {"number": 1, "lines": [
      {"paragraph": 1, "text": "aaa bbb ccc", "space": 5},
      {"paragraph": 1, "text": "ddd eee fff", "space": 5},
      {"paragraph": 1, "text": "ggg", "space": 5},
      {"paragraph": 2, "text": "jj kk", "space": 7},
      {"paragraph": 2, "text": "ll mm", "space": 7}
    ]},
    {"number": 2, "lines": [
      {"paragraph": 2, "text": "nn oo", "space": 7},
      {"paragraph": 3, "text": "pp qq", "space": 5, "kind": "exercise"},
      {"paragraph": 3, "text": "a rr", "space": 5, "kind": "exercise"},
      {"paragraph": 3, "text": "b ss", "space": 5, "kind": "exercise"}
    ]}
  ]
}
