test "the picture has each pebble and each contact, with the loose one in orange" {
  var rng = random.new(1)
  packing =
    grains.pack([1.0, 1.0, 0.05, 1.0, 1.0], Container.rectangle(height, height, :solid), edit rng)
  svg = picture(packing).text()
  expect svg.count("<circle") == 5 and svg.count("<line") == 4 and svg.count("#e8923c") == 1
}
