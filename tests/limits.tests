// Groups that can take only so many requests in one wave.
import strata { SetupError }
import ./utility { customers }

test "a limit below 1 is refused, with the group's name" {
  expect customers(north_shops_limit: each(0, -1)) fails SetupError.bad_wave_limit("north shops")
  expect "{SetupError.bad_wave_limit("north shops")}"
    == "the wave_limit of north shops must be at least 1"
}

test "a report may be larger than the limit, and all of it counts" {
  survey = customers(north_shops_limit: 1)
  expect survey.groups()[1].answers == 20 and survey.groups() == customers().groups()
}
