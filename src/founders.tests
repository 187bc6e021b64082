import system { FakeEnv }

test "an empty FOUNDERS lists nobody, which isn't the same as an unset one" with Env = FakeEnv {} {
  expect from_settings().names is none
  Env.vars["FOUNDERS"] = ""
  expect from_settings().names?.size == 0
}
