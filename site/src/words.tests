import ./plan { Camera, max_cameras }
import ./samples { drone, round_plan }

// Names that are alike, or like what the page would call another camera.
table Name | typed: Str {
  plain    | "Drone"
  shouted  | " DRONE"
  blank    | " "
  lettered | "Camera B"
  marked   | "Drone (A)"
  other    | "Hide"
}

type Names = List<Name> where 1 <= it.size <= max_cameras

test "no two cameras go by the same name, and each has what was typed for it" (names: Names) {
  cameras = List.filled_by(names.size, id => Camera { ..drone, id, name: names[id].typed })
  plan = Plan { ..round_plan, cameras }
  shown = List.filled_by(names.size, camera => camera_name(plan, camera))
  expect Set.of(shown.map(name => name.lower_ascii())).size == names.size
  for camera, name in names { expect shown[camera].starts_with(name.typed.trim()) }
}
