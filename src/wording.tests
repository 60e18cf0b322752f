import ./drive
import ./frost
import ./grammar { Starter }
import ./road { Bend }
import ./samples { drive_with }

test "the verdict names the bend, or what's left of the seal" {
  expect verdict(drive_with(:frost, 1, [0])) == "The bag held, with 100% of its seal to spare"
  expect verdict(drive_with(:frost, 1, [10, 5_000, 20]))
    == "The bag burst at bend 2 of 3, at 5,000 m"
}

test "the verdict gives the name of the bend where the bag burst, if it has one" {
  splits = frost.grow(Starter.frost.grammar(), 1)
  (town, pass) = (Bend { height: 913, name: "Prato" }, Bend { height: 2_758, name: "Stelvio Pass" })
  expect verdict(drive.along(0, [town, pass], [true, true], splits))
    == "The bag burst at Stelvio Pass, at 2,758 m"
  expect verdict(drive.along(0, [town, Bend { height: 2_758 }], [true, true], splits))
    == "The bag burst at bend 2 of 2, at 2,758 m"
}
