{
  "floor": [
    {"to": 330},
    {"to": 480, "height": 85, "steps": 5},
    {"to": 1080, "height": 85},
    {"to": 1176, "height": 34, "steps": 3},
    {"to": 1380, "height": 34}
  ],
  "forbidden": [
    {"name": "drum", "from": 190, "to": 218, "height": 20},
    {"name": "creaky board", "from": 670, "to": 705},
    {"name": "jack-in-the-box", "from": 770, "to": 798, "height": 30},
    {"name": "block", "from": 880, "to": 892, "height": 12},
    {"name": "creaky board", "from": 935, "to": 980}
  ],
  "body": {"leg": 80, "foot": 24, "torso": 50, "arm": 56, "head": 30},
  "styles": [
    {"from": 0, "style": "walk"},
    {"from": 330, "style": "trudge"},
    {"from": 590, "style": "sneak"},
    {"from": 1050, "style": "walk"}
  ]
}
