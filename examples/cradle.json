{
  "floor": [{"to": 520}],
  "forbidden": [
    {"name": "rattle", "from": 108, "to": 122, "height": 9},
    {"name": "toy box", "from": 380, "to": 460, "height": 45}
  ],
  "styles": [{"from": 170, "style": "sneak"}],
  "marks": [{"at": 68, "frame": 22}, {"at": 204, "frame": 96, "hold": 30}],
  "end": 340
}
