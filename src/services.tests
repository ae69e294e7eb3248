import ./samples { catalog }

fn including(includes: List<Name>) -> Service { Service { every_days: 9, work_hours: 1, includes } }

test "a service includes what its parts include" {
  expect catalog().define("rebuild", including(["major", "oil"])).includes
    == ["brakes", "major", "oil"]
}

test "a service resets itself and its parts, but nothing larger or unrelated" {
  all = catalog().services.keys()
  expect all.filter(id => catalog().resets(["major"], id)) == ["oil", "brakes", "major"]
  expect all.filter(id => catalog().resets(["oil"], id)) == ["oil"]
  expect all.filter(id => catalog().resets([], id)).is_empty()
}

test "a service can't include itself, even by way of another" {
  expect catalog().define("major", including(["major"])) fails :includes_itself
  expect catalog().define("oil", including(["major"])) fails :is_included
  expect catalog().define("new", including(["wax"])) fails :unknown_service
}

test "an included service may change its intervals, but not its parts" {
  expect catalog().define("oil", including([])).every_days == 9
  expect catalog().define("oil", including(["pump"])) fails :is_included
}
