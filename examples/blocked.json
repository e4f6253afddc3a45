{
  "floor": [{"to": 560}],
  "forbidden": [
    {"name": "drum", "from": 130, "to": 155, "height": 18},
    {"name": "creaky boards", "from": 300, "to": 420}
  ],
  "styles": [{"from": 100, "style": "sneak"}]
}
