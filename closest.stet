// Helps someone find an item they can't describe, by showing a few candidates at a time and
// learning from which one they say is closest.

pub module

import ./collection

pub type Collection = collection.Collection
pub type BadCollection = collection.BadCollection
