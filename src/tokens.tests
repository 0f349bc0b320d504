test "one token of under 16 bytes is found, wherever it's listed and in either form" {
  (size, at) = (each(1, 15, 16, 17), each(0..3))
  tokens = List.filled_by(3, i => "{i}".repeat(if i == at { size } else { 20 }))
  name: Text = "a-cell-with-a-long-name"
  pairs = tokens.map(token => "{name}:{token}").join(",")
  object = json.encode(Map.of(tokens, token => (token, name)))
  for listed in [pairs, object, " \n{object}"] { expect are_long_enough(listed) == (size >= 16) }
}

test "a token is measured in the bytes that a cell sends" {
  expect are_long_enough("east:éééééééé") and not are_long_enough("east:ééééééée")
  expect are_long_enough("east:0:23456789abcdef") and not are_long_enough("east:0:23456789abcde")
  expect are_long_enough(`{"0123456789,b:def":"east"}`)
  expect not are_long_enough(`{"0123456789abcd\u0065":"east"}`)
}

expect are_long_enough("\{}")
