"""What the scripts in test/ share. `stet test --scripts` runs each of those, and nothing in here."""
