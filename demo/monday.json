{
  "open": [
    {"id": 17, "customer": "Ada Lovelace", "items": ["difference engine", "punched cards"]},
    {"id": 18, "customer": "Grace Hopper", "items": ["compiler", "nanosecond"]}
  ],
  "shipped": [],
  "revision": 41
}
