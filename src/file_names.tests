test "each of a grid's files is recognized by its name" (id: Size, level: Level) {
  names = [index_name(id), blanks_name(id), layer_name(id, level)]
  expect names.filter_map(name => kind_of(name)) == [:index, :blanks, :layer(level)]
  expect names.all(name => number_of(name) == u64(id))
}

test "other names aren't a grid's" {
  name =
    each("1", "1.", ".index", "notes.index", "1.index.bak", "1.layer", "1.layer-1", "1.layer16")
  expect kind_of(name) is none and number_of(name) is none
}
