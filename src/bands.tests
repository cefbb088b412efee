test "a band starts at its min_score" {
  names = [100, 85, 84, 70, 69, 55, 54, 0].map(score => band_for(default_bands, score).name)
  expect names == ["strong", "strong", "good", "good", "borderline", "borderline", "low", "low"]
}

expect band_for([Band { name: "all", min_score: 0 }], 100).name == "all"
