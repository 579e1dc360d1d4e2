// Builds large requests, for the scripts in test/ and slow/.

pub fn list_of(size: Size, item: fn(Int) -> Text) -> Text {
  "[" + List.filled_by(size, i => item(i)).join(", ") + "]"
}

// The longest `name` and `owner`, as two fields.
pub fn long_names() -> Text {
  "\"name\": \"{"n".repeat(400)}\", \"owner\": \"{"o".repeat(400)}\""
}

// The longest notes or reason, in quotes.
pub fn long_text() -> Text { "\"{"x".repeat(10_000)}\"" }

pub const columns = 200

// The `column` and `row` of a map's cell, counting along each row in turn.
pub fn spot(i: Int) -> Text { "\"column\": {i % columns}, \"row\": {i / columns}" }

// Cells that all accept a photograph.
pub fn thickets(size: Size, place: fn(Int) -> Text, feature: Str = "interior") -> Text {
  list_of(size, i => {
    "\{{place(i)}, \"feature\": \"{feature}\", \"terrain\": \"thicket\", \"needs_foot\": false}"
  })
}

// A map with this many cells, which are 10 m wide.
pub fn map(size: Size, origin: Str = `{"x": 0, "y": 0}`, closed_season: Str = "null") -> Text {
  """
    \{{long_names()}, "monitored_from": "2020-01-01",
     "grid": \{"origin": {origin}, "cell_meters": 10},
     "revisit_days": \{"boundary": 365, "building": 365, "interior": 365},
     "sight_meters": \{"open": 100, "woods": 30, "thicket": 5},
     "closed_season": {closed_season}, "cells": {thickets(size, spot)}}
    """
}
