{
  "editor": "Bob",
  "suggestions": [
    {"start": 9, "end": 20, "text": ""},
    {"start": 26, "end": 26, "text": "old "},
    {"start": 53, "end": 54, "text": "!"}
  ]
}
