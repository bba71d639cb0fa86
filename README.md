# closest

A Stet package that helps someone find an item they can't describe, by showing a few candidates at a time and learning from which one they say is closest.
