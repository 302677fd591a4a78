import ../helpers { attempt_after }

fn settled_pose(code: Str) -> Pose {
  var attempt = attempt_after(code)
  _ = attempt.advance(1.0)
  pose_of(attempt)
}

test "the blade is drawn shorter by 3 units for each centimeter of the first tie that's wrapped" {
  lengths = ["", "L", "LR"].map(code => settled_pose(code).length.round())
  expect lengths == [290.0, 272.0, 248.0]
}

test "the blade hangs straight when the cloth has run out" {
  pose = settled_pose("LRLR")
  expect pose.angle == 0.0 and pose.bend == 0.0
}
