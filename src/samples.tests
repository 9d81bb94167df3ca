// A model and requests that several modules' tests share.
import json
import ./model { Model }

// A crust 30 km thick, over a faster mantle. The numbers are round, so that times can be worked out
// by hand.
pub const model_json = `
  {
    "region": {"south": 14, "north": 22, "west": -106, "east": -92},
    "max_depth_km": 100,
    "max_distance_km": 600,
    "layers": [{"top_km": 0, "p_km_s": 6, "s_km_s": 3}, {"top_km": 30, "p_km_s": 10, "s_km_s": 5}]
  }
  `

pub fn model() -> Model { json.decode_strict<Model>(model_json) }

const example_json: [u8] = embed "../models/example.json"

pub fn example_model() -> Model { json.decode_strict<Model>(example_json) }

pub const source = `{"lat":16,"lon":-99,"depth_km":12}`

pub fn request(id: Str, stations: Str, source_json: Str = source) -> Text {
  "\{\"id\":\"{id}\",\"source\":{source_json},\"stations\":[{stations}]}"
}
