import ./helpers { problems }

test "every unreadable or repeated line is named" {
  expect problems("travel 0 1\nhold\ntravel 0 2\njoint 0 C1\njoint 360 C2\njoints C1\njoints C1")
    == [
      "line 2: expected hold FROM TO",
      "line 3: the travel is already given on line 1",
      "line 5: the joint at 0 is already given on line 4",
      "line 7: the joints' smoothness is already given on line 6",
    ]
}

expect problems("rpm 90\nrpm 90") == ["line 2: the rpm is already given on line 1"]

test "what's left out is named" {
  expect problems("") == [
    "missing: a move or a hold from 0 to 360",
    "missing: the permitted travel, as in: travel 0 40",
  ]
  expect problems("travel 0 1\nmove 0 90\nhold 100 350\njoint 0 C2\njoint 95 C2") == [
    "missing: a move or a hold from 90 to 100",
    "missing: a move or a hold from 350 to 360",
    "missing: the smoothness of the joint at 100, as in: joint 100 C2",
    "line 5: no piece starts at 95",
  ]
}

test "each limit that needs an rpm is named with the layout's problems" {
  limits = "limit jerk 0 1\nlimit position 0 1\nlimit speed 0 1\njoints C2\n"
  expect problems("{limits}hold 0 90") == [
    "missing: a move or a hold from 90 to 360",
    "line 1: a limit on jerk needs an rpm",
    "line 3: a limit on speed needs an rpm",
    "missing: the permitted travel, as in: travel 0 40",
  ]
  expect problems("{limits}hold 0 360\ntravel 0 1\nrpm 1") == []
}

test "gaps come first, then joints, mirrors, limits and the travel" {
  pieces = "move 200 350 mirror 100\nhold 100 200\nmove 0 90\n"
  expect problems("limit speed -1 1\n{pieces}joint 0 C2\njoint 100 C2\njoint 45 C1\n") == [
    "missing: a move or a hold from 90 to 100",
    "missing: a move or a hold from 350 to 360",
    "missing: the smoothness of the joint at 200, as in: joint 200 C2",
    "line 7: no piece starts at 45",
    "line 2: no move to mirror starts at 100",
    "line 1: a limit on speed needs an rpm",
    "missing: the permitted travel, as in: travel 0 40",
  ]
}
