[
  {"name": "North", "feed": "http://127.0.0.1:8750/north"},
  {"name": "Coast", "feed": "http://127.0.0.1:8750/coast"}
]
