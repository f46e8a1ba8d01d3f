{
  "editor": "Ann",
  "suggestions": [
    {"start": 4, "end": 14, "text": ""},
    {"start": 26, "end": 26, "text": "sly "},
    {"start": 41, "end": 44, "text": "the"}
  ]
}
