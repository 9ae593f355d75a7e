{
  "open": [
    {"id": 18, "customer": "Grace Hopper", "items": ["compiler", "nanosecond", "moth"]}
  ],
  "shipped": [
    {"id": 17, "customer": "Ada Lovelace", "items": ["difference engine", "punched cards"]}
  ],
  "revision": 42
}
