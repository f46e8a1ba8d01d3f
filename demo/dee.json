{
  "editor": "Dee",
  "suggestions": [
    {"start": 26, "end": 26, "text": "red "}
  ]
}
