{
  "region": { "south": 14, "north": 22, "west": -106, "east": -92 },
  "max_depth_km": 150,
  "max_distance_km": 600,
  "layers": [
    { "top_km": 0, "p_km_s": 5.4, "s_km_s": 3.1 },
    { "top_km": 5, "p_km_s": 5.8, "s_km_s": 3.3 },
    { "top_km": 17, "p_km_s": 6.6, "s_km_s": 3.8 },
    { "top_km": 45, "p_km_s": 8.1, "s_km_s": 4.7 }
  ]
}
