{
  "title": "ሒሳብ ፩",
  "layout": {
    "line_width": 120,
    "lines_per_page": 4,
    "space": {"tightest": 2, "normal": 5, "loosest": 10},
    "widths": {
      "?": 4, "ሁ": 6, "ሄ": 6, "ሆ": 6, "ለ": 7, "ሉ": 7, "ላ": 7, "ል": 7, "መ": 9,
      "ሙ": 9, "ም": 9, "ሦ": 6, "ሩ": 7, "ራ": 7, "ሬ": 7, "ር": 7, "ሮ": 7, "ሲ": 8,
      "ስ": 8, "ቁ": 6, "በ": 6, "ቤ": 6, "ብ": 6, "ቱ": 8, "ት": 8, "ች": 9, "ነ": 8,
      "ና": 8, "ን": 8, "አ": 6, "እ": 6, "ካ": 7, "ወ": 7, "ው": 7, "ዙ": 9, "ዛ": 9,
      "ዝ": 9, "ይ": 7, "ደ": 8, "ዱ": 8, "ድ": 8, "ጃ": 6, "ገ": 7, "ጠ": 6, "ጫ": 7,
      "ፍ": 7, "።": 4, "፩": 7, "፪": 7
    }
  },
  "plating": {"pages_per_plate": 2, "imposition": "folded"},
  "paragraphs": [
    {"kind": "prose", "text": "አበበ ሦስት ብርቱካን ገዛ። ጫልቱ ሁለት ሙዝ ገዛች። ሁለቱም ወደ ቤት ሄዱ።"},
    {"kind": "exercise", "text": "መልመጃ ፩። ስንት ፍሬ ገዙ?"},
    {"kind": "prose", "text": "መደመር ነገሮችን በአንድ ላይ መቁጠር ነው።"},
    {"kind": "exercise", "text": "መልመጃ ፪። አራት እና አምስት ሲደመሩ ስንት ይሆናሉ?"}
  ]
}
