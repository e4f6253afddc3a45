import ./samples { drawn_scenery, level }

test "a gap is drawn, and only if there is one" {
  svg = drawn_scenery(level(300, `"forbidden": [{"from": 100, "to": 180}]`))
  expect svg.contains(`id="gap" transform="translate(100 0) scale(1.0000)"`)
  expect svg.contains(`width="80"`)
    and svg.contains("gap of 80 cm")
    and svg.contains("too far to step")
  expect not drawn_scenery(level(300)).contains(`id="gap"`)
}

test "a gap's caption shows the first three things in the way, beneath its reason" {
  spots =
    [130, 120, 110, 100].map(from => "\{\"name\": \"<{from}>\", \"from\": {from}, \"to\": 200}")
  svg = drawn_scenery(level(300, "\"forbidden\": [{spots.join(", ")}]"))
  expect svg.contains("""
    <text x="69" y="-167" font-size="12">too far to step</text>
    <text x="69" y="-154" font-size="10">in the way: &lt;100&gt; from 100 to 200</text>
    <text x="69" y="-141" font-size="10">in the way: &lt;110&gt; from 110 to 200</text>
    <text x="69" y="-128" font-size="10">in the way: &lt;120&gt; from 120 to 200</text>
    </g>
    """)
}
